// The view of the ice.
import browser
import ./game
import ./hand
import ./labels { Labels }
import ./paint/brush
import ./paint/ice
import ./paint/scene
import ./pin { Pin }

pub view Stage() {
  <div class="stage">
    <canvas
      width={brush.width}
      height={brush.height}
      aria-hidden="true"
      on.mount={paint_ice(element)}
    ></canvas>
    <canvas
      width={brush.width}
      height={brush.height}
      role="img"
      aria-label="The ice"
      tabindex="0"
      on.pointerdown={hand.press(event)}
      on.pointermove={hand.move(event)}
      on.pointerup={hand.release(event)}
      on.pointercancel={hand.leave(event)}
      on.pointerleave={hand.leave(event)}
      on.keydown={hand.press_key(event)}
      on.keydown.space.prevent={game.toggle_running()}
      on.mount={await animate(element)}
    ></canvas>
    <Labels/>
    if hand.cursor is some(spot) {
      <Pin spot={spot}><div class="cursor {hand.tool.name}"></div></Pin>
    }
  </div>
}

fn paint_ice(canvas: HTMLCanvasElement) {
  pen = brush.pen_for(canvas) else return
  ice.paint(pen, game.season.glacier)
}

fn animate(canvas: HTMLCanvasElement) {
  pen = brush.pen_for(canvas) else return
  loop {
    scene.paint(pen, game.season, game.water, game.latest.courses)
    painted = @version
    await until @version != painted
  }
}

// The picture is painted again only when this changes, so a paused game costs nothing.
live version = (game.season.minute, game.season.marks.size)
