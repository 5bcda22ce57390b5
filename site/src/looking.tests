// What a player can see in a window of some size, for the page tests. These all need Chromium.
import test_tabs { BoundingBox, BrowserTab, css, open_blank_tab, wait }
import ./playing { enter_game }

pub data Screen { tab: BrowserTab, width: Int, height: Int }

pub fn open_screen(width: Int, height: Int, has_touch: Bool = false) -> Screen {
  tab = open_blank_tab()
  if has_touch { tab.add_touch_screen() }
  tab.resize(width, height)
  enter_game(tab)
  Screen { tab, width, height }
}

// Whether all of this is in the window, and is neither cut off by what's round it, nor under
// the top bar, the orders or a dialog's buttons.
pub fn Screen.shows(self, selector: Str) -> Bool {
  window = BoundingBox { x: 0.0, y: 0.0, width: F64(@width), height: F64(@height) }
  frames = @tab.bounding_boxes(css("main :not(.side):has(:is({selector}))")) + [window]
  covers: List<Text> = if @is_in("dialog footer, .top", selector) {
    []
  } else if @is_in("dialog", selector) {
    ["dialog > footer"]
  } else if @is_in(".orders", selector) {
    [".top"]
  } else {
    [".top", ".orders"]
  }

  var box = inside(@tab.bounding_box(css(selector)))

  // In the lowest windows a card can be taller than the room under the bar, which it has to fill.
  room = F64(@height) - @tab.bounding_box(css(".top")).height
  if box.height > room - 8.0 and @is_in(".roster", selector) { box.height = room - 8.0 }
  frames.all(frame => holds(frame, box))
    and not covers.any(cover => @tab.bounding_box(css(cover)).overlaps(box))
}

fn Screen.is_in(self, part: Str, selector: Str) -> Bool {
  @tab.count(css(":is({part}) :is({selector})")) > 0
}

// The browser scrolls by whole pixels, so an edge may be out by part of one.
fn inside(box: BoundingBox) -> BoundingBox {
  BoundingBox { x: box.x + 1.0, y: box.y + 1.0, width: box.width - 2.0, height: box.height - 2.0 }
}

fn holds(frame: BoundingBox, box: BoundingBox) -> Bool {
  frame.x <= box.x
    and frame.y <= box.y
    and box.x + box.width <= frame.x + frame.width
    and box.y + box.height <= frame.y + frame.height
}

// The top bar doesn't scroll, so the wheel there moves the page.
pub fn Screen.scroll_page(self, pixels: F64) { @tab.scroll_by(css("time"), 0.0, pixels) }

// Turns the wheel over the orders until this is in view, and returns false if it never is.
pub fn Screen.scroll_orders_to(self, selector: Str) -> Bool {
  for _ in 0..60 {
    if @shows(selector) { return true }
    @tab.scroll_by(css(".question"), 0.0, 12.0)
  }

  false
}

// It waits first, since a tap on what has only just come up would count as a double press.
pub fn Screen.tap(self, selector: Str) {
  wait(1s)
  expect @shows(selector)
  @tab.tap(css(selector))
}

// The least that's promised, phones both ways up, and the corners of each layout in app.css.
pub const windows: List<(Int, Int)> = [
  (320, 320), (320, 461), (320, 568), (500, 320), (501, 320), (740, 360), (821, 320), (960, 900),
  (1080, 561), (1400, 560), (1081, 561), (1280, 620),
]
