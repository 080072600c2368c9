import icons { Icon }
import widgets/dialog
import widgets/toasts
import widgets/tooltips
import ./ahead
import ./calendar { Calendar }
import ./game
import ./hand
import ./help { Help }
import ./keys { Shortcut }
import ./paint/chart
import ./panels { Panels }
import ./records
import ./report { Report }
import ./rules/advice { advice }
import ./rules/camp { Station }
import ./rules/cell { Cell }
import ./rules/glacier { Glacier }
import ./rules/journal { Journal }
import ./rules/landscape
import ./rules/outlook
import ./rules/summer { Summer }
import ./slider { Slider }
import ./stage { Stage }
import ./toolbar { Toolbar }

// No handler or task can get round the methods whose claims cover the water and the crew.
claim never uses Summer.advance except [game.pass_minute, outlook.foresee]
claim never uses Glacier.melt except [summer.spread_melt, landscape.generate]
claim never uses summer.spread_melt except [Summer.advance]
claim never uses Glacier.open_shaft except [landscape.generate]
claim never uses Station.soak except [Summer.advance]
claim never uses Glacier.flow except [Summer.advance]
claim never uses Glacier.drain except [Summer.advance]
claim never uses Cell.release except [Glacier.pour, Glacier.drain]
claim never uses Glacier.scrape_to except [Summer.work]
claim never uses Glacier.pack_to except [Summer.work]
claim never uses Glacier.unscrape except [Summer.undo]
claim never uses Glacier.unpack except [Summer.undo]

// Work is only done or undone by the calls that refuse it while the player looks ahead, and only
// the clock writes the field notes and the best score.
claim never uses Summer.work except [game.begin_line, game.extend_line]
claim never uses Summer.undo except [game.undo_line]
claim never uses Journal.observe except [game.pass_minute]
claim never uses game.pass_minute except [game.pass]
claim never uses records.remember except [game.pass]

// A summer is only replaced if there's nothing to lose, or the player has agreed.
claim before game.begin(_) {
  game.has_work_to_lose returned false or dialog.confirm returned true
}

// A map only counts as saved once it has been handed to the browser, and a blank one never is.
claim before game.note_map_saved() { Files.download called }
claim before Files.download(_) { chart.is_painted returned true }

var shows_help = false

fn run(shortcut: Shortcut) {
  match shortcut {
    :scrape => hand.choose(:scrape)
    :snow => hand.choose(:snow)
    :undo => hand.undo()
    :pause => game.toggle_running()
    :speed => game.toggle_speed()
    :look => ahead.toggle_looking()
    :present => game.stop_looking()
    :help => {
      game.pause()
      @shows_help = true
    }
  }
}

view Page() {
  <main class="dark" on.keydown={if keys.shortcut_for(event) is some(shortcut) { run(shortcut) }}>
    <header>
      <h1>"Rivers on the Ice"</h1>
      <button class="icon" aria-label="How to play" data-tip="How to play" on.click={run(:help)}>
        <Icon name={icons.circle_question_mark}/>
      </button>
      <Calendar/>
    </header>
    <div class="field">
      if game.summer.is_over() { <Report/> } else { <Field/> }
    </div>
    <Panels/>
    if @shows_help { <Help on.close={@shows_help = false}/> }
    <dialog.ConfirmDialog/>
    <toasts.ToastList/>
    <tooltips.Tooltips/>
  </main>
}

view Field() {
  <Toolbar/>
  <Stage key={game.number}/>
  <div class="bar" class.looking={game.is_looking}>
    if game.is_looking and ahead.outlook is some(found) { <Slider end={found.end()}/> }
    <p class="advice" role="status"><Icon name={icons.radio}/>{message()}</p>
  </div>
}

fn message() -> Text {
  if not game.is_looking { return advice(game.summer, game.survey, ahead.warnings) }
  if not ahead.is_foreseen { return "Working out the outlook…" }
  "Looking ahead. This hasn’t happened yet, but will if the crew does nothing more."
}
