// Chooses the hour to look ahead to.
import browser
import ./ahead
import ./game
import ./rules/weather

// `end` is the outlook's last minute.
pub view Slider(end: Int) {
  live time = weather.date_and_time(ahead.summer.minute)

  <div class="slider">
    <input
      type="range"
      aria-label="Hour to look at"
      aria-valuetext="{@time}, foreseen"
      min={game.summer.minute / 60 + 1}
      max={end / 60}
      value={ahead.summer.minute / 60}
      on.input={ahead.choose_hour(value)}
      on.mount={await borrow_focus(element)}
    />
    <b aria-hidden="true">{@time}</b>
  </div>
}

// Takes the keyboard, and hands it back on closing, unless it has gone elsewhere.
fn borrow_focus(slider: HTMLInputElement) {
  lender = document.active_element?.as<HTMLElement>()
  slider.focus()
  on_exit(() => {
    is_elsewhere = document.active_element?.matches("button, [tabindex='0']") else false
    if not is_elsewhere and lender is some(last) { last.focus(prevent_scroll: true) }
  })

  await until false
}
