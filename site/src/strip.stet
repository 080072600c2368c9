// The layout leaves room to swipe off the ice, but a pinch can zoom in until none is on the screen.
// This then covers the ice at the screen's left edge, since a finger on the ice draws.
import browser

// This is in the screen's pixels, however far the page is zoomed.
const finger_width = 44.0

// These are in the page's pixels, from the ice's left edge.
data Span { left: F64, width: F64 }

var span: Span? = none

pub fn follow_zoom(stage: HTMLElement) {
  viewport = window.visual_viewport else return
  viewport.on_resize(_ => @span = span_for(stage, viewport))
  viewport.on_scroll(_ => @span = span_for(stage, viewport))
  window.on_scroll(_ => @span = span_for(stage, viewport))
  @span = span_for(stage, viewport)
}

fn span_for(stage: HTMLElement, viewport: VisualViewport) -> Span? {
  ice = stage.get_bounding_client_rect()
  left = ice.left + window.scroll_x - viewport.page_left
  top = ice.top + window.scroll_y - viewport.page_top
  margins = [left, top, viewport.width - left - ice.width, viewport.height - top - ice.height]
  width = finger_width / viewport.scale
  if margins.any(margin => margin >= width) { none } else { Span { left: -left, width } }
}

pub view Strip() {
  if @span is some(span) {
    <div style.left="{span.left}px" style.width="{span.width}px"></div>
  }
}
