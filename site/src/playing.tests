// What a player does, for the page tests.
import test_tabs { BrowserTab, css, open_blank_tab, wait }

pub fn open_game() -> BrowserTab {
  tab = open_blank_tab()
  enter_game(tab)
  tab
}

// Loads the page as a new player, and closes the welcome.
pub fn enter_game(tab: BrowserTab) {
  tab.visit("/")
  tab.click("To the staff room")
  mute(tab)
}

// The simulated browser has no sound, so a test that made any would need Chromium, which is slower.
pub fn mute(tab: BrowserTab) { tab.store(:local, "soup.muted", "true") }

pub fn choose_day(tab: BrowserTab, weekday: Str) {
  tab.click("Choose a day")
  tab.click(css(".tile.soup-{weekday}"))
}

pub fn pick(tab: BrowserTab, surname: Str) { tab.click(css(".who-{surname} .pick")) }

// Sends a teacher the first way that's offered.
pub fn dispatch(tab: BrowserTab, surname: Str) {
  pick(tab, surname)
  tab.click(css(".orders li:first-child .choice"))
}

// Sends a teacher to the picked goal by the quickest way that isn't a lift.
pub fn send_on_foot(tab: BrowserTab, surname: Str) {
  pick(tab, surname)
  choose_to_walk(tab)
}

pub fn choose_to_walk(tab: BrowserTab) {
  titles = tab.texts(css(".choice strong"))
  position =
    titles.find_where(title => title.starts_with("By ")) else panic("there's no way on foot")
  tab.click(css(".orders li:nth-child({position + 1}) .choice"))
}

// Has a teacher take the flask, and fill it so many times.
pub fn load_flask(tab: BrowserTab, name: Str, spoonfuls: Int) {
  tab.click("Take flask, {name}")
  for _ in 0..spoonfuls { tab.click("Fill flask, {name}") }
}

// What the top bar says is in the pot, and in the flask.
pub fn soup(tab: BrowserTab) -> (Int, Int) {
  counts = tab.texts(css(".spoonfuls, .in-flask")).filter_map(text => text.cut(' ').0.to_int())
  (counts[0], counts[1])
}

pub fn news(tab: BrowserTab) -> List<Text> { tab.texts(css(".bulletin p")) }

// Runs the clock until it stops by itself, and returns the time.
pub fn run(tab: BrowserTab) -> Text {
  tab.set_frame_rate(5)
  tab.click("Run the clock")
  while tab.is_visible("Stop the clock") { wait(1s) }
  tab.texts(css("time")).join("")
}

// Runs the clock through each of its stops, until the one at `time`.
pub fn run_to(tab: BrowserTab, time: Str) {
  while run(tab) < time {}
  expect tab.texts(css("time")) == [time]
}

// Plays Monday with nothing missed, on two spoonfuls.
pub fn win_monday(tab: BrowserTab) {
  there_and_back(tab, "tuttle")
  there_and_back(tab, "pomfret")
  run_to(tab, "1:20")
  there_and_back(tab, "singh")
  run_to(tab, "1:36")
  there_and_back(tab, "pomfret")
  run_to(tab, "1:50")
  tab.click("Spoonful for Miss Tuttle")
  there_and_back(tab, "tuttle")
  run_to(tab, "2:08")
  there_and_back(tab, "pomfret")
  run_to(tab, "2:22")
  there_and_back(tab, "tuttle")
  run_to(tab, "2:40")
  there_and_back(tab, "okafor")
  run_to(tab, "2:54")
  tab.click("Spoonful for Miss Tuttle")
  there_and_back(tab, "tuttle")
  run_to(tab, "3:30")
}

fn there_and_back(tab: BrowserTab, surname: Str) {
  dispatch(tab, surname)
  tab.click(css(".who-{surname} .recall"))
}

// A selector for each element inside `parent` that matches, so that they can be tried one by one.
pub fn find_all(tab: BrowserTab, wanted: Str, parent: Str = "body") -> List<Text> {
  var found = List<Text>()
  total = tab.count(css("{parent} :is({wanted})"))
  var position = 0
  while found.size < total {
    position += 1
    child = "{parent} > :nth-child({position})"
    if tab.count(css("{child}:is({wanted})")) > 0 { found.push(child) }
    found.append(find_all(tab, wanted, parent: child))
  }

  found
}
