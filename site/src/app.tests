import test_tabs { css, open_tab }

with test_tabs

test "the picture names every place, and marks each tight passage with its limit" {
  tab = open_tab("/")
  expect tab.count(css(".nameplate")) == 16
  expect tab.texts(css(".hatch .limit")) == List.filled(3, "≤3")
  expect tab.texts(css(".pipe .limit")) == List.filled(6, "≤2")
  expect tab.texts(css(".mouse_hole .limit")) == List.filled(7, "≤1")
}
