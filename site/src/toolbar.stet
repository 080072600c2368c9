// The tools and the clock's controls.
import icons { Icon }
import ./ahead
import ./game
import ./hand
import ./rules/crew

pub view Toolbar() {
  <div class="toolbar">
    <div class="tools" role="group" aria-label="Tool">
      <button aria-pressed={hand.tool == :scrape} on.click={hand.choose(:scrape)}>
        <Icon name={icons.shovel}/>"Scrape"
      </button>
      <button aria-pressed={hand.tool == :snow} on.click={hand.choose(:snow)}>
        <Icon name={icons.snowflake}/>"Pack snow"
      </button>
    </div>
    <button disabled={not game.summer.can_undo()} on.click={hand.undo()}>
      <Icon name={icons.undo_2}/>"Undo"
    </button>
    <div class="effort">
      <span><strong>"{game.summer.crew.effort} m"</strong>" of work left"</span>
      <progress
        aria-label="Work left"
        max={crew.most_effort}
        value={game.summer.crew.effort}
      ></progress>
    </div>
    <button aria-pressed={game.is_fast} on.click={game.toggle_speed()}>
      <Icon name={icons.fast_forward}/>"Fast"
    </button>
    <button aria-pressed={game.is_looking} on.click={ahead.toggle_looking()}>
      <Icon name={icons.binoculars}/>"Look ahead"
    </button>
    <button class="primary run" on.click={game.toggle_running()}>
      if game.is_running {
        <Icon name={icons.pause}/>"Pause"
      } else {
        <Icon name={icons.play}/>
        if game.summer.minute == 0 { "Start the thaw" } else { "Resume" }
      }
    </button>
  </div>
}
