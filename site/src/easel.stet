// Keeps a canvas's picture up to date.
import browser
import ./paint/brush { Pen }

// Paints a canvas now, and again whenever its `version` changes. It also does so after the browser
// has reset its graphics, which gives each canvas back blank and with a fresh pen.
pub fn keep_painted<V: Equal + Copy + Owned>(
  canvas: HTMLCanvasElement,
  version: fn() -> V,
  paint: fn(Pen),
) {
  loop {
    if brush.pen_for(canvas) is some(pen) { paint(pen) }
    painted = version()
    await race(
      () => { _ = await canvas.next_contextrestored() },
      () => { await until version() != painted },
    )
    await next_draw()  // A new size has to reach the canvas first.
  }
}
