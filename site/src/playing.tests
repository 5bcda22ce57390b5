// What a player does and reads, for the page tests.
import test_tabs { BrowserTab, css, open_blank_tab, open_tab, wait }

pub fn open_game() -> BrowserTab {
  tab = open_blank_tab()
  enter_game(tab)
  tab
}

// Loads the page as a new player, and closes the welcome.
pub fn enter_game(tab: BrowserTab) {
  tab.visit("/")
  tab.click("To the staff room")
  mute(tab)
}

// Two tabs that are both on Monday at 1:00, with Miss Tuttle sent for the key.
pub fn open_two_tabs() -> (BrowserTab, BrowserTab) {
  first = open_game()
  dispatch(first, "tuttle")
  (first, open_tab("/"))
}

// The simulated browser has no sound, so a test that made any would need Chromium, which is slower.
pub fn mute(tab: BrowserTab) { tab.store(:local, "soup.muted", "true") }

pub fn choose_day(tab: BrowserTab, weekday: Str) {
  tab.click("Choose a day")
  tab.click(css(".tile.soup-{weekday}"))
}

pub fn pick(tab: BrowserTab, surname: Str) { tab.click(css(".who-{surname} .pick")) }

// Sends a teacher the first way that's offered.
pub fn dispatch(tab: BrowserTab, surname: Str) {
  pick(tab, surname)
  tab.click(css(".orders li:first-child .choice"))
}

// Sends a teacher to the picked goal by the quickest way that isn't a lift.
pub fn send_on_foot(tab: BrowserTab, surname: Str) {
  pick(tab, surname)
  choose_to_walk(tab)
}

pub fn choose_to_walk(tab: BrowserTab) {
  titles = tab.texts(css(".choice strong"))
  position =
    titles.find_where(title => title.starts_with("By ")) else panic("there's no way on foot")
  tab.click(css(".orders li:nth-child({position + 1}) .choice"))
}

// Has a teacher take the flask, and fill it so many times.
pub fn load_flask(tab: BrowserTab, name: Str, spoonfuls: Int) {
  tab.click("Take flask, {name}")
  for _ in 0..spoonfuls { tab.click("Fill flask, {name}") }
}

fn only_text(tab: BrowserTab, selector: Str) -> Text {
  texts = tab.texts(css(selector))
  expect texts.size == 1
  texts[0]
}

pub fn time(tab: BrowserTab) -> Text { only_text(tab, "time") }

// What the orders panel is asking, or whose routes it has.
pub fn heading(tab: BrowserTab) -> Text { only_text(tab, ".orders h2") }

pub fn pot(tab: BrowserTab) -> Text { only_text(tab, ".spoonfuls") }

// What the top bar says is in the pot, and in the flask.
pub fn soup(tab: BrowserTab) -> (Int, Int) {
  counts = tab.texts(css(".spoonfuls, .in-flask")).filter_map(text => text.cut(' ').0.to_int())
  (counts[0], counts[1])
}

// The names on the cards that say they have the flask.
pub fn holder(tab: BrowserTab) -> List<Text> { tab.texts(css(".teacher:has(.holding) strong")) }

pub fn who_can_have_soup(tab: BrowserTab) -> List<Text> {
  tab.texts(css(".teacher:has(.spoon[aria-disabled=false]) strong"))
}

pub fn news(tab: BrowserTab) -> List<Text> { tab.texts(css(".bulletin p")) }

// Runs the clock until it stops by itself, and returns the time.
pub fn run(tab: BrowserTab) -> Text {
  tab.set_frame_rate(5)
  tab.click("Run the clock")
  while tab.is_visible("Stop the clock") { wait(1s) }
  time(tab)
}

// Runs the clock through each of its stops, until the one at `stop`.
pub fn run_to(tab: BrowserTab, stop: Str) {
  while run(tab) < stop {}
  expect time(tab) == stop
}

// Plays Monday with nothing missed, on two spoonfuls.
pub fn win_monday(tab: BrowserTab) {
  there_and_back(tab, "tuttle")
  there_and_back(tab, "pomfret")
  run_to(tab, "1:20")
  there_and_back(tab, "singh")
  run_to(tab, "1:36")
  there_and_back(tab, "pomfret")
  run_to(tab, "1:50")
  tab.click("Spoonful for Miss Tuttle")
  there_and_back(tab, "tuttle")
  run_to(tab, "2:08")
  there_and_back(tab, "pomfret")
  run_to(tab, "2:22")
  there_and_back(tab, "tuttle")
  run_to(tab, "2:40")
  there_and_back(tab, "okafor")
  run_to(tab, "2:54")
  tab.click("Spoonful for Miss Tuttle")
  there_and_back(tab, "tuttle")
  run_to(tab, "3:30")
}

fn there_and_back(tab: BrowserTab, surname: Str) {
  dispatch(tab, surname)
  tab.click(css(".who-{surname} .recall"))
}

// A selector for each element inside `parent` that matches, so that they can be tried one by one.
pub fn find_all(tab: BrowserTab, wanted: Str, parent: Str = "body") -> List<Text> {
  var found = List<Text>()
  total = tab.count(css("{parent} :is({wanted})"))
  var position = 0
  while found.size < total {
    position += 1
    child = "{parent} > :nth-child({position})"
    if tab.count(css("{child}:is({wanted})")) > 0 { found.push(child) }
    found.append(find_all(tab, wanted, parent: child))
  }

  found
}
