// Reads a saved picture back, since asking the browser for its pixels one at a time is too slow.
import gzip
import test_tabs { TestColor }

pub type Picture { pub readonly width: Int, pub readonly height: Int, depth: Int, bytes: List<u8> }

// This knows only the PNGs that a canvas makes, with a byte for each color and no interlacing.
pub fn Picture.new(png: [u8]) -> Picture {
  expect png[1..4] == "PNG".bytes and png[24] == 8 and png[25] is 2 | 6 and png[28] == 0
  (width, height) = (number_at(png, 16), number_at(png, 20))
  depth = if png[25] == 6 { 4 } else { 3 }
  var packed = List<u8>(), chunk = 8
  while chunk < png.size {
    end = chunk + 8 + number_at(png, chunk)
    if png[chunk + 4..chunk + 8] == "IDAT".bytes { packed.extend(png[chunk + 8..end]) }
    chunk = end + 4
  }

  rows = gzip.decompress(packed, format: :zlib)
  Picture { width, height, depth, bytes: unfiltered(rows, width * depth, depth) }
}

fn number_at(png: [u8], offset: Int) -> Int { Int(png.be32(offset) else panic("it's cut short")) }

// Each row starts with a byte that says how its others were guessed from those before them.
fn unfiltered(rows: [u8], row_size: Int, depth: Int) -> List<u8> {
  var bytes = List<u8>()
  for row in rows.chunks(row_size + 1) {
    has_above = not bytes.is_empty()
    for index in 0..row_size {
      here = bytes.size
      left = if index >= depth { Int(bytes[here - depth]) } else { 0 }
      above = if has_above { Int(bytes[here - row_size]) } else { 0 }
      corner = if has_above and index >= depth { Int(bytes[here - row_size - depth]) } else { 0 }
      bytes.push(u8.wrap(Int(row[index + 1]) + guess(row[0], left, above, corner)))
    }
  }

  bytes
}

fn guess(filter: u8, left: Int, above: Int, corner: Int) -> Int {
  match filter {
    0 => 0
    1 => left
    2 => above
    3 => (left + above) / 2
    else => {
      estimate = left + above - corner
      [left, above, corner].min_by(near => (near - estimate).abs()) else panic("there are three")
    }
  }
}

pub fn Picture.color_at(self, x: Int, y: Int) -> TestColor {
  start = (y * @width + x) * @depth
  TestColor {
    r: @bytes[start],
    g: @bytes[start + 1],
    b: @bytes[start + 2],
    a: if @depth == 4 { @bytes[start + 3] } else { 255 },
  }
}
