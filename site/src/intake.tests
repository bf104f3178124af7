import test_tabs { css, open_tab, role, wait }

import ./helpers/actions {
  bring, open_a_copy, open_first, open_still, open_with, paste_chapter, rewrite_first,
}
import ./helpers/reading { chapter, description }
import ./helpers/texts { long_line }

with test_tabs

test "a pasted chapter grows a strand for each paragraph, and is there after a reload" {
  tab = open_with("It was dark and\nit was cold.\n\nWe left.")
  expect description(tab) == "A cave of 2 strands" and tab.count(role(:dialog)) == 0
  tab.reload()
  expect chapter(tab) == "It was dark and it was cold.\n\nWe left."
}

test "paragraphs stay apart in the dialog, in a paste onto the page, and in a file" {
  tab = open_with("It was 3 a.m.\n{long_line}")
  expect description(tab) == "A cave of 2 strands" and chapter(tab) == "It was 3 a.m.\n{long_line}"
  bring(tab, :paste, "{long_line}\nPart Two\niPhones were no use.")
  expect description(tab) == "A cave of 3 strands"
  bring(tab, :dropped_file, "Bring rope, lamps, etc.\r\nWe left at dawn.")
  expect description(tab) == "A cave of 2 strands"
  expect chapter(tab) == "Bring rope, lamps, etc.\nWe left at dawn."
}

test "paragraphs stay apart when the current text is grown again" {
  tab = open_with("It was late.\nNobody came.")
  rewrite_first(tab, "It was 3 a.m.")
  open_a_copy(tab)
  tab.click("Grow it")
  expect description(tab) == "A cave of 2 strands" and chapter(tab) == "It was 3 a.m.\nNobody came."
}

test "the same chapter grows afresh when it's brought in again" {
  tab = open_tab("/")
  tab.set_frame_rate(5)
  wait(4s)
  expect tab.attribute(css("#cave"), "aria-busy") == "false"
  tab.click("Paste a chapter")
  tab.click("Use the sample")
  expect tab.attribute(css("#cave"), "aria-busy") == "true" and tab.is_disabled("Undo")
}

test "pasting onto the page replaces the chapter, and Undo and Redo go back and forth" {
  tab = open_with("First.")
  bring(tab, :paste, "Second.")
  expect chapter(tab) == "Second."
  tab.click("Undo")
  expect chapter(tab) == "First."
  tab.press("ctrl+shift+z")
  expect chapter(tab) == "Second." and tab.is_disabled("Redo")
  tab.press("ctrl+z")
  tab.press("ctrl+z")
  expect chapter(tab) == shelf.sample and tab.is_disabled("Undo")
}

test "text with no words is refused, and the dialog keeps it" {
  tab = open_with("Mine.")
  paste_chapter(tab, "* * *")
  expect tab.is_visible("There are no words in that.")
  tab.press("escape")
  expect chapter(tab) == "Mine."
  tab.click("Paste a chapter")
  expect tab.value("Your chapter") == "* * *"
}

test "a dropped text file comes in, and any other file is refused" {
  tab = open_still()
  bring(tab, :dropped_file, "From a file.")
  tab.add_file("two.docx", "application/zip", [0x50, 0x4b, 0, 0xff])
  tab.drop_files(css("#cave"), ["two.docx"])
  expect tab.is_visible("two.docx isn’t plain text. Copy its words and paste them instead.")
  expect chapter(tab) == "From a file."
}

test "a file can be dropped on the dialog" {
  tab = open_still()
  tab.add_file("one.txt", "text/plain", "From a file.".bytes)
  tab.click("Paste a chapter")
  tab.drop_files("Your chapter", ["one.txt"])
  expect chapter(tab) == "From a file."
}

test "a file can be dropped on any other part of the page" {
  tab = open_with("Mine.")
  bring(tab, :paste, "Ours.")
  open_first(tab)
  for i, part in ["#draft", ".toast:first-child", "h1", ".app > header .primary", ".figures"] {
    tab.add_file("{i}.txt", "text/plain", "File {i}.".bytes)
    tab.drop_files(css(part), ["{i}.txt"])
    expect chapter(tab) == "File {i}."
  }
}

test "a second tab follows the first, and can't undo its work" {
  (first, second) = (open_with("Mine."), open_still())
  paste_chapter(second, "Yours.")
  expect chapter(first) == "Yours." and first.is_disabled("Undo")
}

test "a chapter still grows when there's no room to save it" {
  tab = open_still()
  tab.set_storage_full(true)
  paste_chapter(tab, "Unsaved.")
  expect description(tab) == "A cave of 1 strand"
}
