// On a small screen the top bar and the docked orders lie over the page. This keeps them off the
// keyboard's focus. Every length is in pixels, and a position is measured down from the window's
// top.
import browser
import page
import ./game
import ./offers
import ./picks

// The only other copy of this test is in app.css, which has all the styles that depend on it.
const small_screen = "(max-width: 1080px), (max-height: 560px)"

// The keyboard's focus, when it's on something that scrolls with the page.
const focus_on_page = "main :focus-visible:not(.top *, .docked *, dialog, dialog *)"

// Room for the ring round it.
const ring = 5.0

var is_small = false
var window_size = (0, 0)
var came_by_keyboard = false

// Whether the orders are held at the foot of a small screen.
pub live is_docked = picks.preview is not none or offers.is_urging_rescue

// How far the dock has slid down off the screen. It's 0 unless the focus is too tall to fit between
// the top bar and the dock.
pub var tuck = 0.0

// The top bar's height depends on the font and on where the words wrap, so the styles can't know
// it.
pub var bar_height = 0.0

task watch_window {
  loop {
    @is_small = Window.matches_media(small_screen)
    @window_size = Window.size()
    await Window.wait_for(["resize"])
  }
}

task watch_bar {
  run while @is_small

  await next_draw()
  await page.watch_rect(".top", bar => @bar_height = bar?.height else 0.0)
}

// The browser only scrolls the focus into the window, where it may still be covered.
pub action note_focus() {
  restart if running

  if not @is_small { return }
  await next_draw()
  @came_by_keyboard = page.exists(":focus-visible")
  show_focus()
}

// While the school is zoomed a room may be on the move, so the whole frame stands for it.
fn focus_box() -> page.Rect? {
  page.rect(".magnified:has(.target:focus-visible)") else try page.rect(focus_on_page)
}

// Scrolls the focus into the clear strip between the top bar and the dock, by as little as will do.
fn show_focus() {
  @tuck = 0.0
  focus = focus_box() else return
  (strip_top, strip_bottom) = (@bar_height + ring, top_of_dock() - ring)

  // If the strip is too short, the dock gives way by the difference.
  @tuck = max(0.0, focus.height - (strip_bottom - strip_top))
  lowest_y = strip_bottom + @tuck - focus.height
  wanted_y = max(strip_top, min(focus.y, lowest_y))
  window.scroll_by(top: focus.y - wanted_y)
}

fn window_height() -> F64 { F64(@window_size.1) }

// That's before any tuck. With nothing docked, it's the foot of the window.
fn top_of_dock() -> F64 { window_height() - (page.rect(".docked")?.height else 0.0) }

// The page follows a focus that the keyboard put there. One that came by a click is only followed
// if the dock is covering it, so that a key doesn't take someone back to what they've scrolled away
// from.
fn should_follow_focus() -> Bool {
  focus = focus_box() else return false
  if @came_by_keyboard { return true }
  is_above_dock = focus.y + focus.height <= top_of_dock()
  is_below_window = focus.y >= window_height()
  not is_above_dock and not is_below_window
}

// The cards, the orders and the window can all change size while the focus stays where it is.
task follow_moves {
  run while @is_small and not game.is_running
  restart on game.today, @is_docked, @window_size

  await next_draw()
  if should_follow_focus() { show_focus() }
}

// New routes or a rescue have to be seen, so they take the focus if there's no room for both.
task follow_picks {
  run while @is_small and @is_docked
  restart on picks.teacher, picks.goal, offers.is_urging_rescue

  await next_draw()
  @tuck = 0.0
  if should_follow_focus() { show_focus() }
  if @tuck > 0.0 { Window.focus("orders") }
}
