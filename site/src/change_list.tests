import test_tabs { BrowserTab, css, role }

import ./helpers/actions {
  flip_switch, open_changes, open_sentence_at, open_still, open_with, paste_chapter, rewrite,
  rewrite_first,
}
import ./helpers/reading { chapter, description, earlier_rows, listed_changes }
import ./helpers/texts { dialogue, door, lamp }

with test_tabs

fn edit_the_door(tab: BrowserTab) {
  rewrite(tab, "She took the lamp.", "She took the lamp and found the stairs.")
  rewrite(tab, "She found the stairs.", "")
  rewrite(tab, "Nobody came.", "Nobody ever came.")
}

const door_changes: List<Text> = [
  "She took the lamp. She found the stairs.>She took the lamp and found the stairs.",
  "Nobody came.>Nobody ever came.",
]

test "the changes are listed after a reload, with their places and the words that differ" {
  tab = open_with(door)
  expect listed_changes(tab) == []
  edit_the_door(tab)
  tab.reload()
  tab.click(role(:tab, "Text"))
  expect tab.texts(css(".changed"))
    == ["She took the lamp and found the stairs.", "Nobody ever came."]
  expect listed_changes(tab) == door_changes
  expect tab.texts(css(".change h3")) == ["Paragraph 1", "Paragraph 2"]
  expect tab.texts(css(".after")) == ["The door was shut.", "She climbed them slowly."]
  expect tab.texts(css(".change del")) == [". She"]
    and tab.texts(css(".change ins")) == ["and", "ever"]
}

test "the list follows the typing" {
  tab = open_with("He left. Then it rained. We slept.")
  expect listed_changes(tab) == []
  rewrite_first(tab, "He left and")
  expect tab.texts(css(".now")) == ["He left and"]
  tab.type("Sentence", "He left.")
  expect tab.is_visible("No changes.")
  tab.type("Sentence", "He left and")
  tab.click("Done")
  expect listed_changes(tab) == ["He left. Then it rained.>He left and Then it rained."]
}

fn copied_changes(tab: BrowserTab) -> Text {
  open_changes(tab)
  tab.click("Copy the changes")
  tab.copied() else panic("nothing was copied")
}

test "the changes are copied as plain text" {
  tab = open_with(door)
  edit_the_door(tab)
  expect copied_changes(tab) == """
    Paragraph 1
    After: The door was shut.
    Was: She took the lamp. She found the stairs.
    Now: She took the lamp and found the stairs.

    Paragraph 2
    After: She climbed them slowly.
    Was: Nobody came.
    Now: Nobody ever came.
    """
}

fn glows(tab: BrowserTab) -> List<Text> {
  open_changes(tab)
  tab.texts(css(".glow b"))
}

test "the glow then and now are both by the present similarity and abbreviations" {
  tab = open_with(door)
  expect glows(tab) == ["83%", "83%"]
  edit_the_door(tab)
  expect glows(tab) == ["83%", "0%"]
  tab.click(role(:tab, "Runs"))
  tab.type("Difference in length", "6")
  tab.click("Any")
  expect glows(tab) == ["83%", "80%"]

  // Now the original has five sentences, of 8, 4, 4, 2 and 11 words.
  tab.click(role(:tab, "Field guide"))
  tab.type("Add an abbreviation", "shut")
  tab.press("enter")
  expect glows(tab) == ["80%", "0%"]
}

test "the glow then and now both follow the switch, and the changes don't" {
  tab = open_still()
  flip_switch(tab)
  paste_chapter(tab, dialogue + lamp)
  (was, now) = ("She found the stairs.", "After a long search in the dark she found the stairs.")
  rewrite(tab, was, now)
  expect listed_changes(tab) == ["{was}>{now}"] and glows(tab) == ["44%", "0%"]
  flip_switch(tab)
  expect listed_changes(tab) == ["{was}>{now}"] and glows(tab) == ["89%", "44%"]
  expect chapter(tab) == dialogue + lamp.replace(was, now)
}

test "putting back a change leaves the rest, and is one step to undo" {
  tab = open_with(door)
  edit_the_door(tab)
  open_changes(tab)
  tab.click("Put back change 1")
  expect chapter(tab) == door.replace("Nobody", "Nobody ever") and earlier_rows(tab) == []
  expect listed_changes(tab) == door_changes[1..]
  tab.click(role(:tab, "Text"))
  expect tab.count(css(".glowing")) == 5
  tab.click("Undo")
  expect listed_changes(tab) == door_changes
  tab.click("Put back change 1")
  rewrite(tab, "Nobody ever came.", "Nobody at all came.")
  expect listed_changes(tab) == ["Nobody came.>Nobody at all came."]
  rewrite(tab, "Nobody at all came.", "Nobody came.")
  expect listed_changes(tab) == [] and chapter(tab) == door
}

test "a deleted sentence and an added one can be put back in either order" {
  pasted = "It was late.\nNobody came.\nWe left. We slept."
  tab = open_with(pasted)
  rewrite(tab, "It was late.", "")
  rewrite(tab, "We left.", "We left. It rained.")
  expect description(tab) == "A cave of 2 strands"
  expect listed_changes(tab) == ["It was late.>(nothing)", "(nothing)>It rained."]
  expect copied_changes(tab) == """
    Paragraph 1
    Was: It was late.
    Now: (nothing)

    Paragraph 3
    After: We left.
    Was: (nothing)
    Now: It rained.
    """

  tab.click("Put back change {each(1, 2)}")
  tab.click("Put back change 1")
  expect chapter(tab) == pasted
}

test "a change can be put back while another is half typed, and each is a step to undo" {
  tab = open_with("One. Two. Three. Four.")
  rewrite(tab, "Four.", "Quatre.")
  open_changes(tab)
  rewrite_first(tab, "Un, et")
  tab.click("Put back change 2")
  expect chapter(tab) == "Un, et Two. Three. Four." and tab.count(css(".editor")) == 0
  tab.click("Undo")
  expect chapter(tab) == "Un, et Two. Three. Quatre."
  tab.click("Undo")
  expect chapter(tab) == "One. Two. Three. Quatre."
}

test "carrying the changes over empties the list in every tab, until it's undone" {
  (tab, other) = (open_with("He left. Then it rained. We slept."), open_still())
  rewrite(tab, "He left.", "He left and")
  one = listed_changes(other)
  expect one == ["He left. Then it rained.>He left and Then it rained."]
  open_changes(tab)
  tab.click("I've carried these over")
  expect listed_changes(tab) == [] and listed_changes(other) == [] and earlier_rows(tab) == []
  expect chapter(tab) == "He left and Then it rained. We slept."
  tab.click("Undo")
  expect listed_changes(tab) == one and listed_changes(other) == one
}

test "a tab that slept through another's work neither puts it back nor takes it as carried over" {
  tab = open_with("One. Two.")
  rewrite(tab, "One.", "Un.")
  open_changes(tab)
  tab.store(:local, "chapter", `{"text":"Deux.","changed_from":"One. Two."}`, is_heard: false)
  tab.click(each("Put back change 1", "I've carried these over"))
  expect listed_changes(tab) == ["One. Two.>Deux."]
}

test "clicking the new text opens all of it in the editor" {
  tab = open_with("One. Two. Three.")
  rewrite(tab, "Two.", "Deux. Et demi.")
  open_changes(tab)
  tab.click(css(".now button"))
  expect tab.value("Sentence") == "Deux. Et demi." and tab.is_focused("Sentence")
  tab.type("Sentence", "Dos.")
  expect chapter(tab) == "One. Dos. Three." and tab.texts(css(".now")) == ["Dos."]
}

test "changes among repeated lines are in their own paragraphs, and can be reached on a phone" {
  tab = open_with("“No.”\n“Why not?”\n“No.”\n“Why not?”\n“No.”")
  for (index, draft, paragraphs) in [(2, "“Never.”", 1), (3, "“But why?”", 2)] {
    open_sentence_at(tab, index)
    tab.type("Sentence", draft)
    tab.click("Done")
    open_changes(tab)
    expect tab.texts(css(".change h3"))
      == ["Paragraph 3", "Paragraph 4"][..paragraphs].map(it => Text(it))
    expect tab.texts(css(".after"))[0] == "“Why not?”"
  }

  tab.resize(390, 800)
  expect listed_changes(tab) == ["“No.”>“Never.”", "“Why not?”>“But why?”"]
  expect not tab.overflows_horizontally(css("html"))
    and not tab.overflows_horizontally(css("#leaf"))
  for box in tab.bounding_boxes(css("[role=tab], .leaf button")) {
    expect box.x >= 0.0 and box.x + box.width <= 390.0
  }

  for label in ["Copy the changes", "“But why?”", "Put back change 2", "I've carried these over"] {
    tab.click(label)
  }

  expect chapter(tab) == "“No.”\n“Why not?”\n“Never.”\n“Why not?”\n“No.”"
}

test "the only sentence can be deleted, which empties the chart, and put back" {
  tab = open_with("Alone.")
  rewrite(tab, "Alone.", "")
  tab.click("Straighten")
  expect tab.is_visible("The ceiling is bare. Paste a chapter, and watch it grow.")
  expect description(tab) == "An empty bar chart" and listed_changes(tab) == ["Alone.>(nothing)"]
  tab.click("Put back change 1")
  expect description(tab) == "A bar chart of 1 sentence of 1 word"
}
