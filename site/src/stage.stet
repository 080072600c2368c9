// The view of the ice.
import browser
import ./game
import ./paint/brush
import ./paint/ice
import ./paint/scene

pub view Stage() {
  <div class="stage">
    <canvas
      width={brush.width}
      height={brush.height}
      aria-hidden="true"
      on.mount={paint_ice(element)}
    ></canvas>
    <canvas
      width={brush.width}
      height={brush.height}
      role="img"
      aria-label="The ice"
      on.mount={await animate(element)}
    ></canvas>
  </div>
}

fn paint_ice(canvas: HTMLCanvasElement) {
  pen = brush.pen_for(canvas) else return
  ice.paint(pen, game.season.glacier)
}

fn animate(canvas: HTMLCanvasElement) {
  pen = brush.pen_for(canvas) else return
  loop {
    scene.paint(pen, game.season, game.water, F64(game.season.minute) / 36.0)
    _ = await Window.next_frame()
  }
}
