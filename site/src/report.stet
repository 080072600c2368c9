// The end of the summer: how the camp fared, and the map.
import browser
import icons { Icon }
import ./game
import ./paint/brush
import ./paint/chart
import ./shapes/lettering

table verdict(score: Int) -> Str {
  100     => "Not one wet sock"
  75..=99 => "A good season"
  50..=74 => "Damp, but still here"
  1..=49  => "The rivers won"
  else    => "There was a camp here once"
}

pub view Report() {
  live standing = game.season.stations.count(station => not station.is_lost())
  live scraped = game.season.marks.count(mark => mark.tool == :scrape)

  <header>
    <h2 tabindex="-1" autofocus>"{verdict(game.season.score())}: {game.season.score()}%"</h2>
    <button on.click={await save_map()}><Icon name={icons.download}/>"Save the map"</button>
    <button class="primary" on.click={game.travel(game.number)}>"Play again"</button>
  </header>
  <canvas
    id="chart"
    width="2100"
    height="1400"
    role="img"
    aria-label="The drainage map"
    on.mount={await paint_map(element)}
  ></canvas>
  <dl>
    <div><dt>"still standing"</dt><dd>"{@standing} of {game.season.stations.size}"</dd></div>
    <div><dt>"scraped by you"</dt><dd>"{@scraped} m"</dd></div>
    <div><dt>"of ice carved by water"</dt><dd>"{game.season.glacier.carved_area()} m²"</dd></div>
    <div><dt>"deepest cut"</dt><dd>"{game.season.glacier.deepest_channel() / 10} cm"</dd></div>
  </dl>
}

var map_width = 0

// It's painted again if the phone is turned, since the size of its names goes by its width.
fn paint_map(canvas: HTMLCanvasElement) {
  pen = brush.pen_for(canvas) else return
  @map_width = canvas.client_width
  ResizeObserver(_ => @map_width = canvas.client_width).observe(canvas)
  loop {
    painted = lettering.width_step(@map_width)
    chart.paint(pen, game.season, game.water, game.number, painted)
    await until lettering.width_step(@map_width) != painted
  }
}

fn save_map() {
  name = "glacier-{game.number}.png"
  canvas = document.element("canvas#chart")
  picture = (await canvas.blob("image/png")) else return
  Files.download(File([picture], name, type: "image/png"))
  game.note_map_saved()
}
