// Moves from one glacier to another, or starts this one again.
import icons { Icon }
import ./game
import ./records

pub view Chooser() {
  <div class="chooser">
    <p>
      <strong>"Glacier {game.number}"</strong>
      if records.best_on(game.number) is some(best) { <small>"Best: {best}%"</small> }
    </p>
    <Trip label="Previous glacier" icon={icons.chevron_left} to={game.number - 1}/>
    <Trip label="Start over" icon={icons.rotate_ccw} to={game.number}/>
    <Trip label="Next glacier" icon={icons.chevron_right} to={game.number + 1}/>
  </div>
}

view Trip(label: Str, icon: icons.Drawing, to: Int) {
  <button
    class="icon"
    aria-label={label}
    data-tip={label}
    disabled={not game.is_glacier(to)}
    on.click={game.travel(to)}
  >
    <Icon name={icon}/>
  </button>
}
