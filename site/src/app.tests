import test_tabs { open_tab, role, wait }

with test_tabs

test "the page opens on an evening sky" {
  tab = open_tab("/")
  wait(100ms)
  sky = tab.color_at(role(:img, "The slide"), 5.0, 5.0)
  expect sky.a == 255 and sky.b > sky.r
}
