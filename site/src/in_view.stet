// On a small screen the top bar and the orders lie over the page. This keeps them out of the way of
// what the player has to see.
import page

// app.css has the same test.
const small_screen = "(max-width: 1080px), (max-height: 560px)"

var is_small = false

// It depends on the font and on where the words wrap, so the styles can't know it.
pub var bar_height = 0.0

task watch_window {
  loop {
    @is_small = Window.matches_media(small_screen)
    await Window.wait_for(["resize"])
  }
}

task watch_bar {
  run while @is_small

  await next_draw()
  await page.watch_rect(".top", bar => @bar_height = bar?.height else 0.0)
}
