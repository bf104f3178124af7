import test_tabs { css }

import ./helpers { open_still, open_with }

with test_tabs

// Its lengths are 3, 4, 3, 5, 12 and 1, and it has one comma.
const drone = "We went down. We went on down.\nWe got wet. Still, we went on down. Then at last the whole of the roof fell away from us. Oh!"

test "the figures are those of the chapter" {
  tab = open_with(drone)
  expect tab.texts(css(".figures dt")) == ["Words", "Sentences", "Average", "Glowing"]
  expect tab.texts(css(".figures dd")) == ["28", "6", "4.7", "67%"]
}

test "a run is listed with its sentences, its place and its habit" {
  tab = open_with(drone)
  expect tab.texts(css(".run h3")) == ["4 sentences of 3–5 words"]
  expect tab.texts(css(".run small")) == ["Paragraphs 1–2"]
  expect tab.texts(css(".run .length")) == ["3", "4", "3", "5"]
  expect tab.texts(css(".run .words"))
    == ["We went down.", "We went on down.", "We got wet.", "Still, we went on down."]
  expect tab.texts(css(".remark")) == ["3 of them open with “We”."]
}

test "the sample has three runs" {
  tab = open_still()
  expect tab.texts(css(".run h3"))
    == ["6 sentences of 6–7 words", "5 sentences of 8–9 words", "4 sentences of 5–6 words"]
  expect tab.texts(css(".run small")) == ["Paragraph 4", "Paragraph 8", "Paragraph 11"]
  expect tab.texts(css(".remark"))
    == ["All of them open with “She”.", "All of them open with “The”."]
}

test "a stricter match puts a run out, and the choice is kept" {
  tab = open_with(drone)
  tab.type("Difference in length", "1")
  expect tab.is_visible("Nothing glows.") and tab.count(css(".run")) == 0
  tab.type("Difference in length", "3")
  expect tab.count(css(".run")) == 1
  tab.click("Same")
  tab.reload()
  expect tab.is_visible("Nothing glows.")
  expect tab.texts(css(".rule")) == [
    "Four or more sentences in a row glow if they’re all within 3 words of each other, with the same punctuation.",
  ]
}

test "a very long run lists only its start" {
  tab = open_with("Drip. ".repeat(20))
  expect tab.texts(css(".run h3")) == ["20 sentences of 1 word"]
  expect tab.count(css(".run li")) == 12 and tab.is_visible("And 8 more.")
}

test "an opening word is only remarked on if more than half of a run shares it" {
  tab = open_with("We went down. We got wet. It was cold. All was dark.")
  expect tab.count(css(".run")) == 1 and tab.texts(css(".remark")) == []
}
