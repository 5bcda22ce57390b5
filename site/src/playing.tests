// What a player does, for the page tests.
import test_tabs { BrowserTab, css, wait }

pub fn pick(tab: BrowserTab, surname: Str) { tab.click(css(".who-{surname} .pick")) }

// Sends a teacher the first way that's offered.
pub fn dispatch(tab: BrowserTab, surname: Str) {
  pick(tab, surname)
  tab.click(css(".orders li:first-child .choice"))
}

// Runs the clock until it stops by itself, and returns the time.
pub fn run(tab: BrowserTab) -> Text {
  tab.set_frame_rate(5)
  tab.click("Run the clock")
  while tab.is_visible("Stop the clock") { wait(1s) }
  tab.texts(css("time")).join("")
}
