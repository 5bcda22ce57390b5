// On a small screen the top bar and the orders lie over the page. This keeps them off the
// keyboard's focus.
import browser
import page
import ./game
import ./offers
import ./picks

// app.css has the same test.
const small_screen = "(max-width: 1080px), (max-height: 560px)"

// The keyboard's focus, when it's on something that scrolls with the page.
const focus_on_page = "main :focus-visible:not(.top *, .docked *, dialog, dialog *)"

// Room for the ring round it, in pixels.
const ring = 5.0

var is_small = false
var window_size = (0, 0)
var came_by_keyboard = false

// Whether the orders are held at the foot of a small screen.
pub live is_docked = picks.preview is not none or offers.is_urging_rescue

// How far they've slid off it, to make room for the focus.
pub var tuck = 0.0

// It depends on the font and on where the words wrap, so the styles can't know it.
pub var bar_height = 0.0

task watch_window {
  loop {
    @is_small = Window.matches_media(small_screen)
    @window_size = Window.size()
    await Window.wait_for(["resize"])
  }
}

task watch_bar {
  run while @is_small

  await next_draw()
  await page.watch_rect(".top", bar => @bar_height = bar?.height else 0.0)
}

// The browser only scrolls the focus into the window, where it may still be covered.
pub action note_focus() {
  restart if running

  if not @is_small { return }
  await next_draw()
  @came_by_keyboard = page.exists(":focus-visible")
  show_focus()
}

// While the school is zoomed a room may be on the move, so the whole frame stands for it.
fn focus_box() -> page.Rect? {
  page.rect(".magnified:has(.target:focus-visible)") else try page.rect(focus_on_page)
}

fn show_focus() {
  @tuck = 0.0
  focus = focus_box() else return
  top = @bar_height + ring
  bottom = max(top_of_dock() - ring, top + focus.height)
  @tuck = bottom + ring - top_of_dock()
  window.scroll_by(top: focus.y - max(top, min(focus.y, bottom - focus.height)))
}

fn top_of_dock() -> F64 {
  F64(@window_size.1) - (page.rect(".docked")?.height else 0.0)
}

// Someone who clicked on a thing and has scrolled away isn't taken back to it for pressing a key.
fn is_focus_wanted() -> Bool {
  focus = focus_box() else return false
  @came_by_keyboard or top_of_dock() - focus.height < focus.y < F64(@window_size.1)
}

// The cards, the orders and the window can all change size while the focus stays where it is.
task follow_moves {
  run while @is_small and not game.is_running
  restart on game.today, @is_docked, @window_size

  await next_draw()
  if is_focus_wanted() { show_focus() }
}

// New routes or a rescue have to be seen, so they take the focus if there's no room for both.
task follow_picks {
  run while @is_small and @is_docked
  restart on picks.teacher, picks.goal, offers.is_urging_rescue

  await next_draw()
  @tuck = 0.0
  if is_focus_wanted() { show_focus() }
  if @tuck > 0.0 { Window.focus("orders") }
}
