import test_tabs { open_tab, role }

with test_tabs

test "the page opens on a sample chapter" {
  tab = open_tab("/")
  expect tab.is_visible(role(:img, "A cave of 12 strands"))
}
