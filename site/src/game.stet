// The summer that's being played, and its clock.
import router
import widgets/dialog
import widgets/toasts
import ./records
import ./rules/crew { Tool }
import ./rules/grid { Spot }
import ./rules/journal { Journal }
import ./rules/landscape
import ./rules/summer { Summer }
import ./rules/survey { Survey }
import ./rules/weather
import ./shapes/ripples { Ripples }

const glacier_count = 9999

// The clock stands still while the player looks ahead.
type Mode = paused | running | looking

pub var number = number_in_address()
pub var summer = Summer(landscape.generate(@number))
pub var ripples = Ripples(@summer.glacier)
pub var survey = Survey(@summer)
pub var journal = Journal()
var mode = Mode.paused
pub var is_fast = false
var is_map_saved = false

// This goes up whenever the player changes the ice, or begins a new summer. The work log's size
// wouldn't do, since one line can be undone and another as long drawn in its place.
pub var revision = 0

pub live is_running = @mode == :running
pub live is_looking = @mode == :looking

// A gauge keeps to its shaft's capacity only if the surveys are taken on time.
tested claim every index, shaft in @summer.glacier.shafts {
  reading = @survey.readings[index]
  reading.intake <= shaft.capacity
    and 0
      <= shaft.swallowed - reading.swallowed
      <= shaft.capacity * (@summer.minute % survey.interval)
}

fn has_work_to_lose() -> Bool {
  if @summer.is_over() { return not @is_map_saved }
  @summer.minute > 0 or not @summer.work_log.is_empty()
}

// A download may finish after its summer has been abandoned.
pub fn note_map_saved() { @is_map_saved = @summer.is_over() }

task ask_before_leaving {
  run while has_work_to_lose()

  await router.ask_before_leaving(parting_question())
}

fn parting_question() -> Str {
  if @summer.is_over() { "Abandon this map without saving it?" } else { "Abandon this summer?" }
}

pub fn is_glacier(choice: Int) -> Bool { 1 <= choice <= glacier_count }

fn number_in_address() -> Int {
  choice = router.query("glacier")?.to_int() else return 1
  if is_glacier(choice) { choice } else { 1 }
}

// Begins a new summer, on this glacier or another.
pub action travel(choice: Int) {
  skip if running

  if has_work_to_lose() {
    pause()
    is_sure = await dialog.confirm(
      parting_question(),
      accept: "Abandon it",
      decline: "Keep it",
      is_destructive: true,
    )
    if not is_sure { return }
  }

  begin(choice)
}

fn begin(choice: Int) {
  @number = choice
  @revision += 1
  @summer = Summer(landscape.generate(choice))
  @ripples = Ripples(@summer.glacier)
  @survey = Survey(@summer)
  @journal = Journal()
  @mode = :paused
  @is_fast = false
  @is_map_saved = false
  router.replace("?glacier={choice}")
}

pub fn toggle_running() {
  @mode = if @is_running { :paused } else { :running }
}

pub fn pause() {
  if @is_running { @mode = :paused }
}

pub fn look_ahead() {
  if not @summer.is_over() { @mode = :looking }
}

pub fn stop_looking() {
  if @is_looking { @mode = :paused }
}

pub fn toggle_speed() { @is_fast = not @is_fast }

pub fn begin_line(tool: Tool, spot: Spot) {
  claim if old @is_looking { Summer.work never called }

  if @is_looking { return }
  @summer.end_line()
  outcome = @summer.work(tool, spot, none)
  if outcome == :occupied {
    toasts.show("The crew can’t work on a shaft, or under the camp.")
  }

  if outcome == :exhausted { toasts.show("The crew needs a night’s rest first.") }
  if outcome == :done { after_work() }
}

pub fn extend_line(tool: Tool, from: Spot, to: Spot) {
  claim if old @is_looking { Summer.work never called }

  if @is_looking { return }
  if @summer.work_along(tool, from, to).has(:done) { after_work() }
}

pub fn end_line() { @summer.end_line() }

pub fn undo_line() {
  claim if old @is_looking { Summer.undo never called }

  if @is_looking { return }
  @summer.undo()
  after_work()
}

fn after_work() {
  @revision += 1
  @survey.courses = survey.pond_courses(@summer)
}

task run_clock {
  run while @is_running and not @summer.is_over()

  var last_frame = await Window.next_frame()
  var due = 0.0
  loop {
    now = await Window.next_frame()

    // A hidden tab gets no frames, so a long gap counts as a short one.
    seconds = min(now - last_frame, 250.0) / 1000.0
    last_frame = now
    due += seconds * weather.minutes_per_second * (if @is_fast { 4.0 } else { 1.0 })
    minutes = due.floor().to_int_clamped()
    if minutes > 0 { due -= F64(pass(minutes)) }
  }
}

// Returns how many of the minutes have passed. It stops where a station's mark comes or goes, and
// at its loss, so that even a slow screen shows those at the times that the outlook gave.
fn pass(minutes: Int) -> Int {
  claim never uses Summer.work
  claim never uses Summer.undo

  before = plights()
  var passed = 0
  while passed < minutes and not @summer.is_over() and plights() == before {
    pass_minute()
    passed += 1
  }

  @ripples.follow(@summer.glacier, passed)
  if @summer.is_over() { records.remember(@number, @summer.score()) }
  passed
}

fn pass_minute() {
  // The field notes see every minute once it has passed, so none of them is late.
  claim Summer.advance.calls.size == 1
  claim after Summer.advance(_) returned _ { Journal.observe called }

  @summer.advance()
  if @summer.minute % survey.interval == 0 { @survey.repeat(@summer) }
  @journal.observe(@summer, @survey)
}

data Plight { is_flooding: Bool, is_lost: Bool }

fn plights() -> List<Plight> {
  @summer.stations.map(station => Plight {
    is_flooding: station.is_flooding(),
    is_lost: station.is_lost(),
  })
}
