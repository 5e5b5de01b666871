import test_tabs { open_tab, role }

test "the mirror is painted" with test_tabs {
  tab = open_tab("/")
  expect tab.color_at(role(:img, "The mirror"), 300.0, 300.0).a == 255
}
