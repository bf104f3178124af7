import test_tabs { css, open_blank_tab, open_tab, role, wait }

with test_tabs

test "the page opens on a sample chapter, which grows for a few seconds" {
  tab = open_tab("/")
  tab.set_frame_rate(10)
  expect tab.is_visible(role(:img, "A cave of 12 strands"))
  wait(1s)
  expect tab.attribute(css("#cave"), "aria-busy") == "true"
  wait(3s)
  expect tab.attribute(css("#cave"), "aria-busy") == "false"
}

test "for someone who wants less motion, the cave is there at once" {
  tab = open_blank_tab()
  tab.set_reduced_motion(true)
  tab.visit("/")
  expect tab.attribute(css("#cave"), "aria-busy") == "false"
}
