import test_tabs { css, open_blank_tab, open_tab, role, wait }

import ./helpers/actions { open_still, open_with, rewrite_first }
import ./helpers/reading { figures, listed_changes }
import ./helpers/texts { lamp }

with test_tabs

test "the page opens on a sample chapter, which grows for a few seconds" {
  tab = open_tab("/")
  tab.set_frame_rate(10)
  expect tab.is_visible(role(:img, "A cave of 12 strands"))
  wait(1s)
  expect tab.attribute(css("#cave"), "aria-busy") == "true"
  wait(3s)
  expect tab.attribute(css("#cave"), "aria-busy") == "false"
}

test "for someone who wants less motion, the cave is there at once" {
  tab = open_blank_tab()
  tab.set_reduced_motion(true)
  tab.visit("/")
  expect tab.attribute(css("#cave"), "aria-busy") == "false"
}

test "on a phone, the cave is above the notebook, and the editor fits" {
  tab = open_still()
  tab.resize(360, 700)
  tab.click(css(".run .words", text: "She went down the first ladder."))
  (cave, editor) = (tab.bounding_box(css("#cave")), tab.bounding_box(css(".editor")))
  expect cave.width == 360.0 and cave.height > 250.0
  expect cave.y + cave.height < editor.y and editor.y + editor.height <= 700.5
  expect not tab.overflows_horizontally(css("html"))
}

test "clicking and typing at random breaks nothing" {
  set_time_limit(120s)
  open_still().run_random_steps(80)
}

test "a very long chapter is counted, and can be rewritten" {
  set_time_limit(120s)
  tab = open_with(
    "It fell. Then, for a long while, nothing at all fell there. Drip!\n".repeat(2000)
  )
  expect figures(tab) == ["26,000", "6,000", "4.3", "0%"]
  rewrite_first(tab, "Oh.")
  expect figures(tab)[0] == "25,999"
}

test "README.md's example runs as shown" {
  tab = open_with(lamp)
  expect figures(tab) == ["16", "4", "4.0", "100%"]
  expect tab.texts(css(".run h3")) == ["4 sentences of 4 words"]
  expect tab.texts(css(".remark")) == ["All of them open with “She”."]
  (was, now) = ("She climbed them slowly.", "Slowly, with one hand on the wall, she climbed them.")
  tab.click(css(".run .words", text: was))
  tab.type("Sentence", now)
  tab.click("Done")
  expect figures(tab) == ["22", "4", "5.5", "0%"] and listed_changes(tab) == ["{was}>{now}"]
  expect tab.texts(css(".glow")) == ["The glow was 100% in the original, and is 0% now."]
}
