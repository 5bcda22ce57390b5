// Only starting a day gives more soup. No claim can stop a new function in afternoon.stet from
// putting an earlier afternoon back, so these tests look for a way to one. They find the controls
// on the page and the keys in their list, so they also try any that are added later.
import test_tabs { BrowserTab, css, wait }
import ./keys
import ./playing { dispatch, mute, open_game, run, soup }
import ./rules/day { Setup }
import ./rules/samples { load_flask, run_until, walk }
import ./storing { saved_day, take_up }

with test_tabs

// The game has no U key, so the tests below never press it. It's where an undo would most likely be
// added, and this would catch one that went round the list in keys.stet.
test "U, which isn't one of the game's keys, doesn't undo a spoonful" {
  tab = open_game()
  tab.click("Spoonful for Dr Lin")
  tab.press("u")
  expect soup(tab) == (8, 0)
}

test "no control or key gives more soup, unless it starts a day" {
  set_time_limit(10m)
  scene = each(Scene.served, :ordered, :running, :empty_pot, :no_room, :final_bell)
  try_everything(open_game(), scene, depth: if scene == :served { 3 } else { 2 })
}

test "no control or key pours the flask back, or puts a spoonful back in it" {
  set_time_limit(10m)
  try_everything(open_game(), each(Scene.filled, :last_call), depth: 2)
}

test "no control or key undoes a run of the clock along with the soup that came after it" {
  set_time_limit(10m)
  try_everything(open_game(), each(Scene.served_after_run, :drunk_after_run), depth: 1)
}

test "no control that only a phone shows gives more soup" {
  set_time_limit(10m)
  tab = open_game()
  tab.resize(360, 740)
  try_everything(tab, :served, depth: 1)
}

test "no control or key brings back an afternoon that another remembered before a spoonful" {
  set_time_limit(10m)
  tab = open_game()
  try_everything(tab, :untouched, depth: 1)
  try_everything(tab, :served, depth: 1)
}

type Scene =
  | untouched
  | served
  | ordered
  | running
  | empty_pot
  | no_room
  | final_bell
  | filled
  | last_call
  | served_after_run
  | drunk_after_run

fn set_scene(tab: BrowserTab, scene: Scene) {
  var day = Day(Weekday.monday.setup(0))
  if scene == :final_bell { run_until(edit day, 149) }
  if scene == :empty_pot { day = Day(Setup { ..day.setup, spoonfuls: 1 }) }
  if scene is :filled | :last_call | :drunk_after_run { load_flask(edit day, :quill, 2) }
  if scene == :last_call { send_into_nooks(edit day) }
  if tab.count(css("dialog")) > 0 { tab.press("escape") }
  tab.set_storage_full(false)
  mute(tab)
  take_up(tab, day)

  // Controls are found by their position, which a refusal that's left from the last try would
  // shift.
  while tab.count(css(".snag")) > 0 { wait(1s) }

  // A tab that has agreed to play on without saving ignores other tabs.
  if scene == :no_room { tab.reload() }
  if scene != :untouched { tab.click("Spoonful for Dr Lin") }
  match scene {
    :untouched | :served | :empty_pot => {}
    :last_call => expect tab.count(css(".offer, .send")) == 2
    :filled => {
      tab.click("Spoonful for Ms Quill")
      tab.click("Fill flask, Ms Quill")
    }
    :ordered => dispatch(tab, "tuttle")
    :running => {
      tab.click("Run the clock")
      wait(1s)
    }
    :served_after_run | :drunk_after_run => {
      tab.click("Run the clock")
      wait(1s)
      expect tab.is_enabled("Wind back to 1:00")
      tab.click("Spoonful for {if scene == :served_after_run { "Dr Lin" } else { "Ms Quill" }}")
    }
    :no_room => {
      tab.set_storage_full(true)
      tab.click("Spoonful for Dr Lin")
    }
    :final_bell => {
      _ = run(tab)
      tab.click("Close")
    }
  }
}

// Mr Singh is stuck in the drain, and Ms Quill is at her last call in the loft with the flask.
fn send_into_nooks(edit day: Day) {
  day = day.after([
    walk(:singh, :kitchen_door),
    walk(:singh, :sink_pipe),
  ])
  run_until(edit day, 5)
  day.serve(:quill)
  day = day.after([
    walk(:quill, :radiator_pipe),
    walk(:quill, :library_door),
    walk(:quill, :stovepipe),
  ])
  run_until(edit day, 31)
}

type Press = control(name: Text, selector: Text) | shortcut(Text)

// Presses each key and control, from the same scene each time. If that brings up new controls, it
// goes on to press those, up to `depth` presses in a row.
fn try_everything(tab: BrowserTab, scene: Scene, depth: Int) {
  tab.set_frame_rate(4)
  set_scene(tab, scene)
  var seen = Set<Text>()
  firsts = new_controls(tab, edit seen) + keys.commands().map(it => Press.shortcut(it.keys))
  expect firsts.size > keys.commands().size
  var to_try: List<List<Press>> = firsts.map(first => [first])
  while not to_try.is_empty() {
    presses = to_try.remove(0)
    set_scene(tab, scene)
    expect presses.filter(press => puts_soup_back(tab, press)) == []
    if presses.size < depth {
      for next in new_controls(tab, edit seen) { to_try.push(presses + [next]) }
    }
  }
}

// That's on the page, or in the save that a reload would bring.
fn puts_soup_back(tab: BrowserTab, press: Press) -> Bool {
  before = soup(tab)
  match press {
    :control(_, selector) if tab.count(css("{selector}:is({tags})")) > 0 => tab.click(css(selector))

    // A pointer would need a layout to find a shape, which another may cover.
    :control(_, selector) => tab.fire_event(css(selector), "click")
    :shortcut(chords) => for chord in chords.words() { tab.press(chord.replace("mod+", "ctrl+")) }
  }

  wait(1s)
  after = soup(tab)
  has_more(after, before)
    or (saved_day(tab) is some(day) and has_more((day.pot(), day.flask.spoonfuls), after))
}

// That's in the pot, or in the pot and the flask together.
fn has_more(these: (Int, Int), those: (Int, Int)) -> Bool {
  these.0 > those.0 or these.0 + these.1 > those.0 + those.1
}

fn starts_a_day(name: Str) -> Bool {
  Weekday.all.any(
    day => name == "Try {day.label} again"
      or name == "Play {day.label}"
      or name.starts_with("{day.label} {day.soup} soup")
  )
}

const tags = "button, a, summary, input"

// `stet check` warns about anything else that takes a click and has no role.
const controls = ":is({tags}, [tabindex], [role]):not(:disabled, [aria-disabled=true])"

fn new_controls(tab: BrowserTab, edit seen: Set<Text>) -> List<Press> {
  // A click doesn't try these. If the page shows one, these tests have to learn to fill it in.
  expect tab.texts(css("select, textarea, input:not([type=checkbox], [type=radio])")).is_empty()
  new_controls_in(tab, if tab.count(css("dialog")) > 0 { "dialog" } else { "body" }, edit seen)
}

// A part of the page has been seen if the same controls were there before, but for their numbers.
fn new_controls_in(tab: BrowserTab, part: Str, edit seen: Set<Text>) -> List<Press> {
  labels = tab.texts(css("{part}{controls}, {part} {controls}"))
  summary = "{part} {labels.join("|").bytes.filter(byte => not byte.is_digit()).utf8_lossy()}"
  if labels.is_empty() or seen.has(summary) { return [] }
  seen.add(summary)

  var found = List<Press>()
  if tab.count(css("{part}{controls}")) > 0 {
    name = tab.name_of(css(part))
    if starts_a_day(name) { return [] }
    found.push(:control(name, part))
  }

  for position in 1..=tab.count(css("{part} > *")) {
    found.append(new_controls_in(tab, "{part} > :nth-child({position})", edit seen))
  }

  found
}
