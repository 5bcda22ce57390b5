// The player's moves and the clock, with the news and the noises that they bring.
import widgets/dialog
import ./afternoon
import ./offers
import ./picks
import ./rules/cast { Who }
import ./rules/report
import ./rules/sitting { Move }
import ./rules/status { News }
import ./rules/steps { Duty }
import ./rules/week { Weekday }
import ./saves
import ./showing
import ./sound

const milliseconds_a_minute = 330.0

pub live weekday = afternoon.current.weekday
pub live today = afternoon.current.day
pub live can_take_back = afternoon.current.can_take_back()
pub live last_run_began = afternoon.current.last_run_began()
pub live why_no_winding = afternoon.current.why_no_winding()
pub var is_running = false

// How much of the current minute has gone. Only the picture uses this, to move people smoothly.
pub var fraction = 0.0

// The latest things to have happened. They stay up until there's more.
pub var bulletin: List<News> = status.news(@today)

// What was up when the last run began. It may be older than that minute, so the day can't tell.
var bulletin_before_run: List<News> = []

pub fn start(chosen: Weekday) {
  stop_clock()
  afternoon.start(chosen)
  show_afresh()
  showing.close()
}

// All of a browser's tabs play the same afternoon, so that they share one pot. This also takes up a
// save that comes back after a crash.
task follow_other_tabs {
  loop {
    await until saves.is_overtaken
    @is_running = false
    use_pot_or_flask.stop()
    afternoon.resume()
    show_afresh()
    if showing.sheet is some(:greeting | :report) { showing.close() }
  }
}

fn show_afresh() {
  @fraction = 0.0
  @bulletin = status.news(@today)
  picks.clear()
  offers.follow(:afternoon_replaced)
}

pub fn toggle_clock() {
  if @is_running or @today.is_over() { return stop_clock() }
  @is_running = true
  _ = afternoon.play(:start_clock)
  picks.clear()
  offers.follow(:clock_started)
}

// Nothing is decided while the clock runs, so it's enough to save each time that it stops.
pub fn stop_clock() {
  if @is_running { afternoon.save() }
  @is_running = false
}

pub fn give(order: [Duty]) {
  stop_clock()
  _ = afternoon.play(:order(order))
  offers.follow(:orders_changed)
}

pub fn take_back() {
  if afternoon.play(:take_back) == :made { offers.follow(:orders_changed) }
}

// It doesn't stop the clock first, since that would save the minutes that are about to be undone,
// and a refusal has to change nothing.
pub fn wind_back() {
  claim never uses saves.note_stars

  if afternoon.play(:wind_back) != :made { return explain_winding() }
  explain_winding.stop()
  @is_running = false
  @fraction = 0.0
  @bulletin = @bulletin_before_run
  picks.clear()
  offers.follow(:wound_back)
}

// While this runs, the page says why the clock can't be wound back.
pub action explain_winding() {
  restart if running

  await sleep(6s)
}

// Serves a spoonful, or takes or fills the flask.
pub action use_pot_or_flask(move: Move) {
  skip if running

  stop_clock()
  before = @today
  var outcome = afternoon.play(move)
  if outcome == :held_up(:no_room) and await agrees_to_play_unsaved(move) {
    saves.give_up()
    outcome = afternoon.play(move)
  }

  if outcome == :made and move is :spoonful(who) {
    announce_spoonful(who)
    offers.follow(:spoonful_served(who, before))
  }
}

// A spoonful answers that teacher's last call, and may be a rescue.
fn announce_spoonful(who: Who) {
  sound.play(:slurp)
  @bulletin.retain(item => not (item is :last_call(called, _) and called == who))
  news = status.news(@today)
  if news.any(item => item is :rescued(_) and not @bulletin.has(item)) {
    @bulletin = news
    sound.play(:success)
  }
}

fn agrees_to_play_unsaved(move: Move) -> Bool {
  (subject, decline) = match move {
    :take_flask(_) => ("Taking the flask", "Leave it where it is")
    :spoonful(who) if @today.drinks_from_flask(who) => ("This spoonful", "Leave it in the flask")
    else => ("This spoonful", "Leave it in the pot")
  }

  await dialog.confirm(
    "{subject} can't be saved",
    detail: "The browser's storage is full or turned off. You can play on, but a reload will then lose this afternoon.",
    accept: "Play on without saving",
    decline: decline,
  )
}

task run_clock {
  run while @is_running

  var last_frame = await Window.next_frame()
  loop {
    now = await Window.next_frame()

    // A hidden tab gets no frames, so a long gap counts as a short one.
    @fraction += min(now - last_frame, 250.0) / milliseconds_a_minute
    last_frame = now
    if @fraction >= 1.0 { pass_minute() }
  }
}

fn pass_minute() {
  before = @today
  _ = afternoon.play(:minute)
  if @last_run_began == before.now { @bulletin_before_run = @bulletin }
  @fraction -= 1.0
  announce(status.news(@today))
  has_rescue = status.brings_soup_to_the_stuck(before, @today)
  if @today.is_over() or status.needs_a_decision(@today) or has_rescue {
    stop_clock()
    @fraction = 0.0
    offers.follow(:clock_stopped_itself(has_rescue))
  }

  if @today.is_over() { ring_final_bell() }
}

fn announce(news: List<News>) {
  if not news.is_empty() { @bulletin = news }
  for item in news { sound.play(noise_of(item)) }
}

fn noise_of(item: News) -> sound.Noise {
  match item {
    :began(_) | :last_call(_, _) => :alarm
    :fixed(_) | :rescued(_) => :success
    :missed(_) | :stuck(_, _) => :failure
  }
}

fn ring_final_bell() {
  saves.note_stars(@weekday, report.grade(@today).stars)
  sound.play(:bell)
  showing.open(:report)
}
