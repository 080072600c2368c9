// Moves from one glacier to another, or starts this one again.
import icons { Icon }
import widgets/dialog
import ./game
import ./records

action travel(number: Int) {
  skip if running

  if game.has_work_to_lose() {
    game.pause()
    is_sure = await dialog.confirm(
      "Abandon this summer?",
      accept: "Abandon it",
      decline: "Keep it",
      is_destructive: true,
    )
    if not is_sure { return }
  }

  game.begin(number)
}

pub view Chooser() {
  <div class="chooser">
    <p>
      <strong>"Glacier {game.number}"</strong>
      if records.best_on(game.number) is some(best) { <small>"Best: {best}%"</small> }
    </p>
    <Trip label="Previous glacier" icon={icons.chevron_left} to={game.number - 1}/>
    <Trip label="Start over" icon={icons.rotate_ccw} to={game.number}/>
    <Trip label="Next glacier" icon={icons.chevron_right} to={game.number + 1}/>
  </div>
}

view Trip(label: Str, icon: icons.Drawing, to: Int) {
  <button
    class="icon"
    aria-label={label}
    data-tip={label}
    disabled={not game.is_glacier(to)}
    on.click={travel(to)}
  >
    <Icon name={icon}/>
  </button>
}
