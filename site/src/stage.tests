import test_tabs { BrowserTab, becomes_true, css, open_tab, role, wait }

import ./helpers/actions {
  flip_switch, open_first, open_sentence_at, open_with, paste_chapter, rewrite,
}
import ./helpers/canvas { click_at, drag_through, is_amber, is_chalk, label_at }
import ./helpers/texts { lamp }

with test_tabs

// One short paragraph hangs in the middle, from 72 pixels down, at 18 pixels to a word.
const drone = "We went down. We got wet. We saw it. We came up. It was over at last and we slept."

fn middle(tab: BrowserTab) -> F64 { tab.bounding_box(css("#cave")).width / 2.0 }

fn depth_of(words: F64) -> F64 { 72.0 + 18.0 * words }

fn glows_at(tab: BrowserTab, words: F64) -> Bool {
  is_amber(tab.color_at(css("#cave"), middle(tab), depth_of(words)))
}

test "each sentence hangs at the depth that its words put it" {
  tab = open_with(drone)
  expect label_at(tab, middle(tab), depth_of(2.7)) == ["3 words", "We went down."]
  expect label_at(tab, middle(tab), depth_of(3.2)) == ["3 words", "We got wet."]
  expect label_at(tab, middle(tab), depth_of(19.5))
    == ["8 words", "It was over at last and we slept."]
  expect label_at(tab, middle(tab), depth_of(21.5)) == []
  expect label_at(tab, middle(tab) + 100.0, depth_of(5.0)) == []
}

test "just the run is painted amber, until a click and a rewrite put it out" {
  tab = open_with(drone)
  expect [1.5, 4.5, 7.5, 10.5, 14.0].map(words => glows_at(tab, words))
    == [true, true, true, true, false]
  click_at(tab, middle(tab), depth_of(7.5))
  expect tab.value("Sentence") == "We saw it." and tab.is_focused("Sentence")
  tab.type("Sentence", "We saw what we had come for.")
  expect not glows_at(tab, 1.5)
  expect label_at(tab, middle(tab), depth_of(12.0)) == ["7 words", "We saw what we had come for."]
}

test "skipped dialogue isn't painted amber, and no piece moves or regrows" {
  tab = open_tab("/")
  tab.set_frame_rate(10)
  paste_chapter(tab, "“Go down. Get wet. See it. Come up.” {lamp}")
  tab.type("Difference in length", "0")
  wait(3s)
  depths = [1.0, 7.0, 10.0, 22.0]
  labels = depths.map(words => label_at(tab, middle(tab), depth_of(words)))
  expect labels.all(label => label.size == 2)
  tab.hover("Skip dialogue")
  expect depths.map(words => glows_at(tab, words)) == [true, true, true, true]
  flip_switch(tab)
  expect tab.attribute(css("#cave"), "aria-busy") == "false"
  expect depths.map(words => glows_at(tab, words)) == [false, false, true, true]
  expect depths.map(words => label_at(tab, middle(tab), depth_of(words))) == labels
}

test "a rewritten piece regrows, while those round it stand" {
  tab = open_tab("/")
  tab.set_frame_rate(10)
  paste_chapter(tab, drone)
  wait(2s)
  tab.click(css(".run .words", text: "We got wet."))
  tab.type("Sentence", "All was wet.")
  expect [1.5, 4.5, 7.5].map(words => glows_at(tab, words)) == [true, false, true]
  wait(1s)
  expect glows_at(tab, 4.5)
}

test "a drag moves the cave and chooses nothing, and a click on bare rock closes the editor" {
  tab = open_with("One two three four five six.\n".repeat(60))
  expect label_at(tab, 50.0, 80.0).size == 2
  drag_through(tab, [(50.0, 80.0), (10.0, 80.0)])
  expect tab.count(css(".editor")) == 0 and tab.value("Walk through the chapter") != "0"
  open_first(tab)
  expect tab.count(css(".editor")) == 1
  tab.click(css("#cave"))
  expect tab.count(css(".editor")) == 0
}

test "a finger that's interrupted chooses nothing, and the next tap works" {
  tab = open_with(drone)
  tab.finger_down(css("#cave"), middle(tab), depth_of(4.5))
  tab.cancel_touch()
  expect tab.count(css(".editor")) == 0
  tab.finger_down(css("#cave"), middle(tab), depth_of(4.5))
  tab.finger_up()
  expect tab.value("Sentence") == "We got wet." and not tab.is_focused("Sentence")
}

test "a wide cave can be walked to its end, seen whole, and led to a chosen sentence" {
  tab = open_with("First of all.\n{"Drip.\n".repeat(60)}Last of all.")
  last_lane = 2.0 * middle(tab) - 50.0
  tab.type("Walk through the chapter", "1000")
  expect label_at(tab, last_lane, 78.0) == ["3 words", "Last of all."]
  tab.click(css(".run .words", text: "First of all."))
  expect tab.value("Walk through the chapter") == "0"
  tab.press_in(css("#cave"), "0")
  expect tab.count(role(:field, "Walk through the chapter")) == 0 and tab.is_disabled("Zoom out")
}

test "close up, the view follows a long strand that has strayed from its lane" {
  set_time_limit(120s)
  tab = open_with("{"We went—on. ".repeat(300)}Last of all.")
  tab.resize(390, 800)
  while not tab.is_disabled("Zoom in") { tab.click("Zoom in") }
  open_sentence_at(tab, 300)
  y = tab.bounding_box(css("#cave")).height - 110.0
  expect List
    .filled_by(13, i => label_at(tab, 15.0 + 30.0 * F64(i), y))
    .has(["3 words", "Last of all."])
}

test "a picture of the cave can be saved" {
  tab = open_with(drone)
  tab.click("Save a picture")
  expect becomes_true(10s, () => tab.downloads().size == 1)
  picture = tab.downloads()[0]
  expect picture.name == "sentence-cave.png" and picture.body[1..4] == "PNG".bytes
}

test "the walkway shows where each run is" {
  varied = "Hush. Then, for a long while, nothing at all fell.\n"
  tab = open_with("{varied.repeat(30)}{drone}\n{varied.repeat(9)}")
  (walkway, ember) = (tab.bounding_box(css(".walkway")), tab.bounding_box(css(".ember")))

  // The run is in the middle of lane 31 of 40.
  expect ((ember.x - walkway.x) / walkway.width).is_near(0.76, 0.01)
}

fn has_red_crystal(tab: BrowserTab) -> Bool {
  [-24.0, -16.0, -8.0, 8.0, 16.0, 24.0].any(across => {
    color = tab.color_at(css("#cave"), middle(tab) + across, depth_of(5.0))
    color.r > color.g + 60
  })
}

test "an exclamation grows its red crystal at the tip, and a full stop doesn't" {
  tab = open_with("We went down the rope!")
  expect has_red_crystal(tab)
  paste_chapter(tab, "We went down the rope.")
  expect not has_red_crystal(tab)
}

// Whether there's a chalk pointer to the left of the strand, at this depth.
fn has_pointer(tab: BrowserTab, words: F64) -> Bool {
  List
      .filled_by(
        20,
        i => tab.color_at(css("#cave"), middle(tab) - 20.0 - 2.0 * F64(i), depth_of(words)),
      )
      .count(color => is_chalk(color))
    >= 3
}

test "just a changed sentence is chalked, and it can still glow" {
  tab = open_with(drone)
  rewrite(tab, "We got wet.", "We got cold.")
  expect [1.5, 4.4, 7.4].map(words => has_pointer(tab, words)) == [false, true, false]
  expect glows_at(tab, 4.5) and tab.texts(css(".changed.glowing")) == ["We got cold."]
  tab.click("Undo")
  expect not has_pointer(tab, 4.4) and tab.count(css(".changed")) == 0
}

test "the walkway shows where each change is, even a deletion" {
  tab = open_with("Hush. Then, for a long while, nothing at all fell.\n".repeat(40))
  tab.type("Walk through the chapter", "1000")
  open_first(tab)
  number = tab.texts(css(".editor h2"))[0].words().list()[1].to_int() else panic("no number")
  tab.type("Sentence", each("", "Oh."))
  (walkway, mark) = (tab.bounding_box(css(".walkway")), tab.bounding_box(css(".walkway .chalk")))
  expect ((mark.x - walkway.x) / walkway.width).is_near(F64(number) / 80.0, 0.015)
}
