// The view of the ice.
import browser
import ./ahead
import ./easel { keep_painted }
import ./game
import ./hand
import ./keys
import ./labels { Labels }
import ./paint/ice
import ./paint/scene
import ./pin { Pin }
import ./rules/grid { columns, rows }
import ./rules/weather
import ./strip { Strip }

// The canvases have about as many pixels as the screen gives them.
var pixels_per_meter = 10
var stage_width = 840

fn follow_size(stage: HTMLElement) {
  ResizeObserver(_ => {
    @stage_width = stage.client_width
    pixels = F64(stage.client_width) * window.device_pixel_ratio
    @pixels_per_meter = (pixels / F64(columns)).ceil().to_int_clamped(6, 24)
  }).observe(stage)
}

pub view Stage() {
  live width = columns * @pixels_per_meter
  live height = rows * @pixels_per_meter
  live time = weather.date_and_time(ahead.summer.minute)

  // A new size wipes a canvas, so it's the key that has the bare ice painted afresh. The other
  // canvas has to stay, since it may have the focus.
  <div
    class="stage"
    on.mount={
      follow_size(element)
      strip.follow_zoom(element)
    }
  >
    <canvas
      key={@width}
      width={@width}
      height={@height}
      aria-hidden="true"
      on.mount={await paint_ice(element)}
    ></canvas>
    <canvas
      width={@width}
      height={@height}
      role="img"
      aria-label={if ahead.is_foreseen { "The ice, as foreseen for {@time}" } else { "The ice" }}
      tabindex="0"
      on.pointerdown={hand.press(event)}
      on.pointermove={hand.move(event)}
      on.pointerup={hand.release(event)}
      on.pointercancel={hand.leave(event)}
      on.pointerleave={hand.leave(event)}
      on.blur={hand.let_go()}
      on.keydown={keys.press_on_ice(event)}
      on.mount={await paint_scene(element)}
    ></canvas>
    if ahead.is_foreseen { <div class="frame"><b>"Foreseen"</b></div> }
    <Labels stage_width={@stage_width}/>
    <Strip/>
    if hand.cursor is some(spot) {
      <Pin spot={spot}><div class="cursor {hand.tool.name}"></div></Pin>
    }
  </div>
}

fn paint_ice(canvas: HTMLCanvasElement) {
  await keep_painted(canvas, () => game.number, pen => ice.paint(pen, game.summer.glacier))
}

// The scene is painted again only when this changes, so a paused game costs nothing.
live scene_version = (ahead.summer.minute, game.revision, @pixels_per_meter)

fn paint_scene(canvas: HTMLCanvasElement) {
  // If the last canvas went in the middle of a drag, it never heard the pointer being let go.
  hand.let_go()
  await keep_painted(
    canvas,
    () => @scene_version,
    pen => scene.paint(pen, ahead.summer, ahead.ripples, ahead.survey.courses),
  )
}
