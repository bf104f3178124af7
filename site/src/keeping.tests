import json
import random
import test_tabs { BrowserTab, css, role }

import ./helpers/actions {
  bring, choose_earlier, flip_switch, open_a_copy, open_changes, open_still, rewrite_first,
}
import ./helpers/reading { chapter, earlier_rows, figures, listed_changes }
import ./slots { Shelf }

with test_tabs

// Chromium gives a site this many characters, for its keys and their values.
const quota = 5 * 1024 * 1024

const unsaved_notice = "Your changes couldn't be saved on this device."

// There's room for about this many characters of the writer's.
fn open_cramped(room: Int) -> BrowserTab {
  tab = open_still()
  tab.store(:local, "filler", "x".repeat(quota - room - 200))
  tab
}

fn prose(name: Str, size: Int) -> Text { "{name} {"x".repeat(size - 3)}." }

fn paste_all(tab: BrowserTab, chapters: [(Str, Int)]) {
  for (name, size) in chapters { bring(tab, :paste, prose(name, size)) }
}

// The first letter of the chapter, and then those of the ones that the dialog lists.
fn names(tab: BrowserTab) -> Text {
  ([chapter(tab)] + earlier_rows(tab)).map(text => Text(text.first_bytes(1))).join("")
}

test "when room runs short, the chapter is saved and the oldest go" {
  tab = open_cramped(3000)
  paste_all(tab, [("A", 1000), ("B", 1000), ("C", 1000)])
  tab.click("Paste a chapter")
  expect not tab.has_text(css(".earlier"), "no room")
  tab.press("escape")
  paste_all(tab, [("D", 2000)])
  tab.click("Paste a chapter")
  expect tab.has_text(css(".earlier"), "no room") and not tab.screen().contains(unsaved_notice)
  tab.reload()
  expect names(tab) == "DC"
}

test "a rewrite comes before the earlier chapters too" {
  tab = open_cramped(2000)
  paste_all(tab, [("A", 1000), ("B", 1000), ("C", 10)])
  rewrite_first(tab, "")
  tab.paste("Sentence", prose("D", 500))
  tab.reload()
  expect names(tab) == "DB" and chapter(tab) == prose("D", 500)
}

test "a paste that's too big to save costs none of the others" {
  set_time_limit(120s)
  tab = open_cramped(3000)
  paste_all(tab, [("A", 1000), ("B", 1000), ("C", 1000), ("X", 4000)])
  expect names(tab) == "XCBA" and tab.screen().contains(unsaved_notice)
  then = each("nothing", "paste", "rewrite")
  if then == "paste" { paste_all(tab, [("D", 10)]) }
  if then == "rewrite" { rewrite_first(tab, "D.") }
  tab.reload()
  expect names(tab) == (if then == "nothing" { "CBA" } else { "DCBA" })
}

test "the dialog's text comes before the earlier chapters, and after the current one" {
  set_time_limit(120s)
  tab = open_cramped(3000)
  paste_all(tab, [("A", 500), ("B", 500), ("C", 500)])
  tab.click("Paste a chapter")
  tab.paste("Your chapter", prose("T", 2000))
  then = each("nothing", "clear", "grow", "paste")
  if then == "clear" { tab.type("Your chapter", "") }
  if then == "grow" { tab.click("Grow it") } else { tab.press("escape") }
  if then == "paste" { paste_all(tab, [("D", 1500)]) }
  expect tab.screen().contains(unsaved_notice) == (then == "paste")
  tab.reload()
  expect names(tab) == match then {
    "nothing" => "CB"
    "clear" => "CBA"
    "grow" => "TCB"
    else => "DCBA"
  }

  tab.click("Paste a chapter")
  expect tab.value("Your chapter") == (if then == "nothing" { prose("T", 2000) } else { "" })
}

test "while nothing can be saved, what was saved stays" {
  tab = open_still()
  paste_all(tab, [("A", 10), ("B", 10)])
  tab.set_storage_full(true)
  paste_all(tab, [("C", 10), ("D", 10)])
  expect names(tab) == "DCBA"
  tab.reload()
  expect names(tab) == "BA"
}

test "a chapter and settings that were saved with no list of earlier ones still open" {
  tab = open_still()
  tab.store(:local, "chapter", `{"text":"See Fig. Two. Ask Dr. Lee."}`)
  tab.store(:local, "abbreviations", `{"entries":["Fig."]}`)
  tab.store(:local, "similarity", `{"slack":4,"pattern":"same"}`)
  tab.reload()
  expect names(tab) == "S" and figures(tab)[..2] == ["6", "3"]
  expect tab.value("Difference in length") == "4"
  paste_all(tab, [("A", 10)])
  expect names(tab) == "AS"
}

test "chapters that were saved with no originals open with no changes" {
  tab = open_still()
  rewrite_first(tab, "Mine.")
  tab.store(:local, "chapter", `{"text":"One."}`)
  tab.store(:local, "shelf", `{"texts":["Two."]}`)
  tab.reload()
  expect listed_changes(tab) == []
  rewrite_first(tab, "Un.")
  expect listed_changes(tab) == ["One.>Un."]
  choose_earlier(tab, "Two.")
  expect listed_changes(tab) == []
}

// Pastes a chapter, and changes its first letter to a small one.
fn paste_and_change(tab: BrowserTab, name: Str, size: Int) {
  paste_all(tab, [(name, size)])
  rewrite_first(tab, "")
  tab.paste("Sentence", prose(name.lower_ascii(), size))
  tab.click("Done")
}

fn stored_chapters(tab: BrowserTab) -> List<Chapter> {
  current = json.decode<Chapter>(tab.stored(:local, "chapter") else "")
  [current] + json.decode<Shelf>(tab.stored(:local, "shelf") else "").chapters()
}

// The first letter of each saved text, with that of its original after it if it has one.
fn saved_names(tab: BrowserTab) -> Text {
  stored_chapters(tab)
    .map(it => "{it.text.first_bytes(1)}{(it.changed_from else "").first_bytes(1)}")
    .join(" ")
}

fn warning(tab: BrowserTab) -> Text {
  open_changes(tab)
  tab.texts(css(".leaf .alert")).join("")
}

test "originals go before any chapter, from the oldest to the current one's, and the page says so" {
  set_time_limit(120s)
  tab = open_cramped(4300)
  paste_and_change(tab, "A", 1000)
  paste_and_change(tab, "B", 1000)
  expect saved_names(tab) == "bB aA" and warning(tab) == ""
  paste_all(tab, [("C", 1000)])
  expect saved_names(tab) == "C bB a" and warning(tab).contains("every original")
  expect tab.has_text(css(".toasts"), warning(tab))
  paste_and_change(tab, "C", 1000)
  expect saved_names(tab) == "cC b a"
  paste_and_change(tab, "D", 1000)
  expect saved_names(tab) == "d c b a" and warning(tab).contains("this chapter’s original")
  expect tab.has_text(css(".toasts"), warning(tab))
  expect not tab.screen().contains(unsaved_notice)

  // Until a reload, they're all still there.
  expect listed_changes(tab) == ["{prose("D", 1000)}>{prose("d", 1000)}"]
  tab.click("Paste a chapter")
  tab.click(css(".earlier li:last-child button"))
  expect listed_changes(tab) == ["{prose("A", 1000)}>{prose("a", 1000)}"]
  tab.reload()
  expect names(tab) == "adcb" and listed_changes(tab) == []
}

test "an original gives way to the dialog's text, and comes back when that's cleared" {
  tab = open_cramped(3000)
  paste_and_change(tab, "A", 1000)
  tab.click("Paste a chapter")
  tab.paste("Your chapter", prose("T", 1500))
  expect saved_names(tab) == "a" and not tab.screen().contains(unsaved_notice)
  expect (tab.stored(:local, "draft") else "").contains(prose("T", 1500))
  tab.type("Your chapter", "")
  expect saved_names(tab) == "aA"
}

test "an original gives way to a setting" {
  tab = open_cramped(2150)
  paste_and_change(tab, "A", 1000)
  tab.click(role(:tab, "Field guide"))
  tab.click("Remove: Dr.")
  expect saved_names(tab) == "a" and tab.stored(:local, "abbreviations") is not none
}

test "no original gives way to the switch for dialogue" {
  set_time_limit(120s)
  tab = open_cramped(2050)
  paste_and_change(tab, "A", 1000)
  tab.click(role(:tab, "Runs"))

  // Each round takes less room than the switch needs, until it no longer fits.
  for round in 0..30 {
    tab.store(:local, "skips_dialogue", none)
    tab.store(:local, "{round}", "x".repeat(15))
    tab.click("Skip dialogue")
    if tab.stored(:local, "skips_dialogue") is none { break }
  }

  expect tab.is_checked("Skip dialogue") and tab.screen().contains(unsaved_notice)
  tab.reload()
  expect listed_changes(tab) == ["{prose("A", 1000)}>{prose("a", 1000)}"]
}

test "a switch that couldn't be saved is saved with the chapter, once there's room" {
  tab = open_still()
  tab.set_storage_full(true)
  flip_switch(tab)
  rewrite_first(tab, "One.")
  tab.set_storage_full(false)
  tab.type("Sentence", "Two.")
  tab.reload()
  expect tab.is_checked("Skip dialogue")
}

test "a paste that's too big to save costs no original, and gets none by mistake" {
  tab = open_cramped(4300)
  paste_and_change(tab, "A", 1000)
  paste_and_change(tab, "B", 1000)
  paste_all(tab, [("X", 5000)])
  expect listed_changes(tab) == [] and tab.screen().contains(unsaved_notice)
  expect saved_names(tab) == "bB aA"
}

test "with no originals, the same texts are saved in the same room as ever" {
  tab = open_cramped(2500)
  paste_and_change(tab, "A", 1000)
  paste_and_change(tab, "B", 1000)
  expect tab.stored(:local, "chapter") == json.fill(`{"text":?}`, prose("b", 1000))
  expect tab.stored(:local, "shelf") == json.fill(`{"texts":[?]}`, prose("a", 1000))
}

test "a copy's original gives way to what's typed, and before the current chapter's" {
  tab = open_cramped(4700)
  paste_and_change(tab, "A", 1000)
  open_a_copy(tab)
  for added in [" More.", " Still more."] { tab.paste("Your chapter", added) }
  expect saved_names(tab) == "aA" and not tab.screen().contains(unsaved_notice)
  expect tab.has_text(css(".toasts"), "every original")
  tab.reload()
  tab.click("Paste a chapter")
  tab.click("Grow it")
  expect listed_changes(tab) == ["{prose("A", 1000)}>{prose("a", 1000)} More. Still more."]
}

test "whatever is done, no text is left out for an original, and no original is another text's" {
  set_time_limit(240s)
  tab = open_cramped(5000)
  var rng = random.new(each(1, 2)), typed = ""
  for name in ["A", "B", "C", "D", "E", "F", "G", "H", "I", "J"] {
    size = 300 + rng.below(1200)
    if rng.below(4) == 0 {
      paste_all(tab, [(name, size)])
    } else {
      paste_and_change(tab, name, size)
    }

    tab.click("Paste a chapter")
    if rng.below(3) == 0 {
      typed = if typed.is_empty() { prose("T", size) } else { "" }
      if typed.is_empty() { tab.type("Your chapter", "") } else { tab.paste("Your chapter", typed) }
    }

    listed = tab.texts(css(".earlier .opening"))
    tab.press("escape")
    saved = stored_chapters(tab)
    expect saved[0].text == chapter(tab)
    expect json.decode<DialogText>(tab.stored(:local, "draft") else "\{}").text == typed
    expect saved.all(it => it.changed_from is none or it.original().lower_ascii() == it.text)

    // A text that was left out wouldn't have fitted even if there were no originals.
    used = typed.size + saved.sum(it => it.text.size)
    for text in listed {
      expect saved.any(it => it.text == text) or used + text.size > 4980
    }
  }
}
