import test_tabs { BrowserTab, css, role }

import ./helpers { door, listed_changes, open_with, rewrite }

with test_tabs

fn edit_the_door(tab: BrowserTab) {
  rewrite(tab, "She took the lamp.", "She took the lamp and found the stairs.")
  rewrite(tab, "She found the stairs.", "")
  rewrite(tab, "Nobody came.", "Nobody ever came.")
}

const door_changes: List<Text> = [
  "She took the lamp. She found the stairs.>She took the lamp and found the stairs.",
  "Nobody came.>Nobody ever came.",
]

test "the changes are listed after a reload, with their places and the words that differ" {
  tab = open_with(door)
  expect listed_changes(tab) == []
  edit_the_door(tab)
  tab.reload()
  expect listed_changes(tab) == door_changes
  expect tab.texts(css(".change h3")) == ["Paragraph 1", "Paragraph 2"]
  expect tab.texts(css(".after")) == ["The door was shut.", "She climbed them slowly."]
  expect tab.texts(css(".change del")) == [". She"]
    and tab.texts(css(".change ins")) == ["and", "ever"]
}

test "the list follows the typing" {
  tab = open_with("He left. Then it rained. We slept.")
  expect listed_changes(tab) == []
  helpers.rewrite_first(tab, "He left and")
  expect tab.texts(css(".now")) == ["He left and"]
  tab.type("Sentence", "He left.")
  expect tab.is_visible("No changes.")
  tab.type("Sentence", "He left and")
  tab.click("Done")
  expect listed_changes(tab) == ["He left. Then it rained.>He left and Then it rained."]
}
