import test_tabs { BrowserTab, css, role }

import ./helpers/actions { open_with }

with test_tabs

fn sentences(tab: BrowserTab) -> List<Text> {
  tab.click(role(:tab, "Text"))
  found = tab.texts(css(".sentence"))
  tab.click(role(:tab, "Field guide"))
  found
}

test "an abbreviation that's added stops ending sentences, and one that's removed starts to" {
  tab = open_with("See Fig. Two. Ask Dr. Lee.")
  expect sentences(tab) == ["See Fig.", "Two.", "Ask Dr. Lee."]
  tab.type("Add an abbreviation", "fig")
  tab.press("enter")
  tab.click("Remove: Dr.")
  tab.reload()
  expect sentences(tab) == ["See Fig. Two.", "Ask Dr.", "Lee."]
  tab.click("Restore the usual list")
  expect sentences(tab) == ["See Fig. Two.", "Ask Dr. Lee."]
}

test "the usual list can be restored only while some of it is missing, and the writer's own stay" {
  tab = open_with("See Fig. Two. Ask Dr. Lee.")
  tab.click(role(:tab, "Field guide"))
  tab.type("Add an abbreviation", "Fig.")
  tab.press("enter")
  expect not tab.is_visible("Restore the usual list")
  tab.click("Remove: Dr.")
  tab.click("Restore the usual list")
  expect tab.count(css(".chip")) == 33 and not tab.is_visible("Restore the usual list")
  expect (abbreviations.usual + ["Fig."]).all(entry => tab.is_visible("Remove: {entry}"))
  expect sentences(tab) == ["See Fig. Two.", "Ask Dr. Lee."]
}

test "a repeat or mere punctuation isn't added to the list" {
  tab = open_with("Hush.")
  tab.click(role(:tab, "Field guide"))
  tab.type("Add an abbreviation", each("DR", "..."))
  tab.press("enter")
  expect tab.count(css(".chip")) == abbreviations.usual.size
}
