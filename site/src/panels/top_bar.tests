import test_tabs { css }
import ../playing { open_game, run }

with test_tabs

test "at any width, the top bar has room for all of it, and the buttons are side by side" {
  tab = open_game()
  expect run(tab) == "1:20"
  for width in [320, 360, 500, 501, 820, 821, 920, 921, 1080, 1081, 1280] {
    tab.resize(width, 740)
    expect not tab.overflows_horizontally(css("html, .top header, .clock, .winders button"))
    (back, on) = (tab.bounding_box("Wind back to 1:00"), tab.bounding_box("Run the clock"))
    expect back.y == on.y and back.x + back.width < on.x
  }
}
