import test_tabs { BrowserTab, css }

import ./helpers { earlier_rows, open_still, rewrite_first }

with test_tabs

// Chromium gives a site this many characters, for its keys and their values.
const quota = 5 * 1024 * 1024

const unsaved_notice = "Your changes couldn't be saved on this device."

// There's room for about this many characters of the writer's.
fn open_cramped(room: Int) -> BrowserTab {
  tab = open_still()
  tab.store(:local, "filler", "x".repeat(quota - room - 200))
  tab
}

fn prose(name: Str, size: Int) -> Text { "{name} {"x".repeat(size - 3)}." }

fn paste_all(tab: BrowserTab, chapters: [(Str, Int)]) {
  for (name, size) in chapters { tab.paste(css("#cave"), prose(name, size)) }
}

// The first letter of the chapter, and then those of the ones that the dialog lists.
fn names(tab: BrowserTab) -> Text {
  ([helpers.chapter(tab)] + earlier_rows(tab)).map(text => Text(text.first_bytes(1))).join("")
}

test "when room runs short, the chapter is saved and the oldest go" {
  tab = open_cramped(3000)
  paste_all(tab, [("A", 1000), ("B", 1000), ("C", 1000)])
  tab.click("Paste a chapter")
  expect not tab.has_text(css(".earlier"), "no room")
  tab.press("escape")
  paste_all(tab, [("D", 2000)])
  tab.click("Paste a chapter")
  expect tab.has_text(css(".earlier"), "no room") and not tab.screen().contains(unsaved_notice)
  tab.reload()
  expect names(tab) == "DC"
}

test "a rewrite comes before the earlier chapters too" {
  tab = open_cramped(2000)
  paste_all(tab, [("A", 1000), ("B", 1000), ("C", 10)])
  rewrite_first(tab, "")
  tab.paste("Sentence", prose("D", 500))
  tab.reload()
  expect names(tab) == "DB" and helpers.chapter(tab) == prose("D", 500)
}

test "a paste that's too big to save costs none of the others" {
  set_time_limit(120s)
  tab = open_cramped(3000)
  paste_all(tab, [("A", 1000), ("B", 1000), ("C", 1000), ("X", 4000)])
  expect names(tab) == "XCBA" and tab.screen().contains(unsaved_notice)
  then = each("nothing", "paste", "rewrite")
  if then == "paste" { paste_all(tab, [("D", 10)]) }
  if then == "rewrite" { rewrite_first(tab, "D.") }
  tab.reload()
  expect names(tab) == (if then == "nothing" { "CBA" } else { "DCBA" })
}

test "the dialog's text comes before the earlier chapters, and after the current one" {
  set_time_limit(120s)
  tab = open_cramped(3000)
  paste_all(tab, [("A", 500), ("B", 500), ("C", 500)])
  tab.click("Paste a chapter")
  tab.paste("Your chapter", prose("T", 2000))
  then = each("nothing", "clear", "grow", "paste")
  if then == "clear" { tab.type("Your chapter", "") }
  if then == "grow" { tab.click("Grow it") } else { tab.press("escape") }
  if then == "paste" { paste_all(tab, [("D", 1500)]) }
  expect tab.screen().contains(unsaved_notice) == (then == "paste")
  tab.reload()
  expect names(tab) == match then {
    "nothing" => "CB"
    "clear" => "CBA"
    "grow" => "TCB"
    else => "DCBA"
  }

  tab.click("Paste a chapter")
  expect tab.value("Your chapter") == (if then == "nothing" { prose("T", 2000) } else { "" })
}

test "while nothing can be saved, what was saved stays" {
  tab = open_still()
  paste_all(tab, [("A", 10), ("B", 10)])
  tab.set_storage_full(true)
  paste_all(tab, [("C", 10), ("D", 10)])
  expect names(tab) == "DCBA"
  tab.reload()
  expect names(tab) == "BA"
}

test "a chapter and settings that were saved with no list of earlier ones still open" {
  tab = open_still()
  tab.store(:local, "chapter", `{"text":"See Fig. Two. Ask Dr. Lee."}`)
  tab.store(:local, "abbreviations", `{"entries":["Fig."]}`)
  tab.store(:local, "similarity", `{"slack":4,"pattern":"same"}`)
  tab.reload()
  expect names(tab) == "S" and tab.texts(css(".figures dd"))[..2] == ["6", "3"]
  expect tab.value("Difference in length") == "4"
  paste_all(tab, [("A", 10)])
  expect names(tab) == "AS"
}
