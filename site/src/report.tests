import test_tabs { BrowserTab, TestColor, css, wait }
import ./maps { check_map, map_color }
import ./pictures { Picture }
import ./playing { draw, draw_six_grooves, gullet, open_game, play_to_end, sapphire, save_map_from }
import ./rules/fixtures { at }
import ./rules/grid { Spot }
import ./rules/landscape
import ./rules/summer { Summer }
import ./shapes/streams

with test_tabs

fn ink_at(tab: BrowserTab, spot: Spot) -> TestColor {
  place = streams.meander(spot)
  map_color(tab, (place.x, place.y))
}

test "a summer ends with its figures, and a map of what was dug and what flowed" {
  set_time_limit(10m)
  tab = open_game()
  draw(tab, [sapphire, gullet])
  tab.click("Pack snow")
  draw(tab, [(2.5, 2.5), (8.5, 2.5)])
  play_to_end(tab)

  var expected = Summer(landscape.generate(1))
  scraped = expected.work_along(:scrape, at(32, 6), at(47, 15)).count(outcome => outcome == :done)
  _ = expected.work_along(:snow, at(1, 2), at(8, 2))
  while not expected.is_over() { expected.advance() }
  carved = expected.glacier.cells.count(cell => cell.carried >= 5000)
  deepest = expected.glacier.cells.map(cell => cell.ice - cell.bed).max() else 0

  expect tab.texts(css(".camp li b")) == ["0%", "0%", "0%", "100%", "0%"]
  expect tab.is_visible("The rivers won: 20%") and tab.is_visible("Summer’s end")
  expect tab.texts(css(".field dd"))
    == ["1 of 5", "{scraped} m", "{carved} m²", "{deepest / 10} cm"]
  expect ink_at(tab, at(42, 12)) == TestColor { r: 0x17, g: 0x56, b: 0x9c, a: 255 }
  expect ink_at(tab, at(5, 2)) == TestColor { r: 0x9a, g: 0x88, b: 0xb5, a: 255 }

  expect tab.texts(css(".budget dd")).last() == expected.glacier.drained().with_commas()
  saved = save_map_from(tab)
  expect saved.map(file => file.name) == ["glacier-1.png"]
  check_map(Picture(saved[0].body), expected)

  tab.click("Play again")
  expect tab.is_visible("Start the thaw")
  tab.reload()
  expect tab.is_visible("Best: 20%")
}

test "a map that hasn't been saved isn't thrown away without asking" {
  set_time_limit(10m)
  tab = open_game()
  play_to_end(tab)
  for button in ["Play again", "Start over", "Next glacier"] {
    tab.click(button)
    expect tab.is_visible("Abandon this map without saving it?")
    tab.click("Keep it")
    expect tab.is_visible("Save the map")
  }

  tab.reload()
  expect tab.browser_messages() == ["Leave site?"]
}

test "the map draws each station in its place, with a line in the camp's ink down to its name" {
  set_time_limit(10m)
  tab = open_game()
  draw_six_grooves(tab)
  play_to_end(tab)
  expect tab.is_visible("Damp, but still here: 60%")
  for station in landscape.generate(1).stations {
    place = grid.center(station.spot)
    [body, line] =
      [0.3, 1.7].map(down => map_color(tab, (place.x, place.y + down))) else panic("two colors")

    expect (line.r, line.g, line.b) == (0x8f, 0x2a, 0x14)
    expect not [(0xf6, 0xef, 0xdd), (0xb9, 0xdb, 0xe4)].has((body.r, body.g, body.b))
  }
}
