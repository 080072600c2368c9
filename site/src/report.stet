// The end of the summer: how the camp fared, and the map.
import browser
import icons { Icon }
import widgets/toasts
import ./easel { keep_painted }
import ./game
import ./paint/brush { Pen }
import ./paint/chart
import ./shapes/lettering

const picture_width = 2100
const picture_height = 1400

table verdict(score: Int) -> Str {
  100     => "Not one wet sock"
  75..=99 => "A good season"
  50..=74 => "Damp, but still here"
  1..=49  => "The rivers won"
  else    => "There was a camp here once"
}

pub view Report() {
  live standing = game.summer.stations.count(station => not station.is_lost())
  live scraped = game.summer.work_log.count(entry => entry.tool == :scrape)

  <header>
    <h2 tabindex="-1" autofocus>"{verdict(game.summer.score())}: {game.summer.score()}%"</h2>
    <button on.click={await save_map()}><Icon name={icons.download}/>"Save the map"</button>
    <button class="primary" on.click={game.travel(game.number)}>"Play again"</button>
  </header>
  <canvas
    id="chart"
    width={picture_width}
    height={picture_height}
    role="img"
    aria-label="The drainage map"
    on.mount={await paint_map(element)}
  ></canvas>
  <dl>
    <div><dt>"still standing"</dt><dd>"{@standing} of {game.summer.stations.size}"</dd></div>
    <div><dt>"scraped by you"</dt><dd>"{@scraped} m"</dd></div>
    <div><dt>"of ice carved by water"</dt><dd>"{game.summer.glacier.carved_area()} m²"</dd></div>
    <div><dt>"deepest cut"</dt><dd>"{game.summer.glacier.deepest_channel() / 10} cm"</dd></div>
  </dl>
}

// The size of the map's names goes by its width, so it's painted again if the phone is turned.
var map_width = 0
live width_step = lettering.width_step(@map_width)

fn paint_map(canvas: HTMLCanvasElement) {
  @map_width = canvas.client_width
  ResizeObserver(_ => @map_width = canvas.client_width).observe(canvas)
  await keep_painted(canvas, () => @width_step, paint_with)
}

fn paint_with(pen: Pen) {
  chart.paint(pen, game.summer, game.ripples, game.number, @width_step)
}

fn save_map() {
  name = "glacier-{game.number}.png"
  picture = (await map_picture())
    else return toasts.show("The map couldn’t be drawn, so it hasn’t been saved.", kind: :error)

  Files.download(File([picture], name, type: "image/png"))
  game.note_map_saved()
}

// This paints a canvas of its own. One that's meant to be read is kept off the graphics card, so a
// reset can't wipe it, or change how it's painted.
fn map_picture() -> Blob? {
  canvas = document.create_element("canvas")
  canvas.width = picture_width
  canvas.height = picture_height
  _ = canvas.get_context("2d", will_read_frequently: true)
  pen = try brush.pen_for(canvas)
  paint_with(pen)
  if not chart.is_painted(pen) { return none }
  await canvas.blob("image/png")
}
