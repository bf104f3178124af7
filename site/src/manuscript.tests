import test_tabs { css }

import ./helpers { chapter, choose_earlier, earlier_rows, open_with, rewrite_first }

with test_tabs

test "a chapter that stray pastes replaced comes back after a reload, with its rewrites" {
  tab = open_with("It was late. Nobody came.")
  rewrite_first(tab, "It was very late.")
  tab.paste(css("#cave"), "stalactite")
  tab.paste(css("#cave"), "rope")
  tab.reload()
  expect earlier_rows(tab) == ["stalactite 1 word", "It was very late. Nobody came. 6 words"]
  choose_earlier(tab, "It was very late. Nobody came.")
  expect chapter(tab) == "It was very late. Nobody came."
  expect earlier_rows(tab) == ["rope 1 word", "stalactite 1 word"]
  tab.click("Undo")
  expect chapter(tab) == "rope"
  expect earlier_rows(tab) == ["stalactite 1 word", "It was very late. Nobody came. 6 words"]
}
