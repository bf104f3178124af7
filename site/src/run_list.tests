import test_tabs { BrowserTab, css, role }

import ./helpers/actions {
  flip_switch, open_sentence, open_still, open_with, paste_chapter, rewrite_first,
}
import ./helpers/reading { chapter, description, figures }
import ./helpers/texts { dialogue, lamp }

with test_tabs

// Its lengths are 3, 4, 3, 5, 12 and 1, and it has one comma.
const drone = "We went down. We went on down.\nWe got wet. Still, we went on down. Then at last the whole of the roof fell away from us. Oh!"

test "the figures are those of the chapter" {
  tab = open_with(drone)
  expect tab.texts(css(".figures dt")) == ["Words", "Sentences", "Average", "Glowing"]
  expect figures(tab) == ["28", "6", "4.7", "67%"]
}

test "a run is listed with its sentences, its place and its habit" {
  tab = open_with(drone)
  expect tab.texts(css(".run h3")) == ["4 sentences of 3–5 words"]
  expect tab.texts(css(".run small")) == ["Paragraphs 1–2"]
  expect tab.texts(css(".run .length")) == ["3", "4", "3", "5"]
  expect tab.texts(css(".run .words"))
    == ["We went down.", "We went on down.", "We got wet.", "Still, we went on down."]
  expect tab.texts(css(".remark")) == ["3 of them open with “We”."]
}

test "the sample has three runs" {
  tab = open_still()
  expect tab.texts(css(".run h3"))
    == ["6 sentences of 6–7 words", "5 sentences of 8–9 words", "4 sentences of 5–6 words"]
  expect tab.texts(css(".run small")) == ["Paragraph 4", "Paragraph 8", "Paragraph 11"]
  expect tab.texts(css(".remark"))
    == ["All of them open with “She”.", "All of them open with “The”."]
}

test "a stricter match puts a run out, and the choice is kept" {
  tab = open_with(drone)
  tab.type("Difference in length", "1")
  expect tab.is_visible("Nothing glows.") and tab.count(css(".run")) == 0
  tab.type("Difference in length", "3")
  expect tab.count(css(".run")) == 1
  tab.click("Same")
  tab.reload()
  expect tab.is_visible("Nothing glows.")
  expect tab.texts(css(".rule")) == [
    "Four or more sentences in a row glow if they’re all within 3 words of each other, with the same punctuation.",
  ]
}

test "a very long run lists only its start" {
  tab = open_with("Drip. ".repeat(20))
  expect tab.texts(css(".run h3")) == ["20 sentences of 1 word"]
  expect tab.count(css(".run li")) == 12 and tab.is_visible("And 8 more.")
}

test "an opening word is only remarked on if more than half of a run shares it" {
  tab = open_with("We went down. We got wet. It was cold. All was dark.")
  expect tab.count(css(".run")) == 1 and tab.texts(css(".remark")) == []
}

// Each run's number and place.
fn listed_runs(tab: BrowserTab) -> List<Text> {
  (numbers, places) = (tab.texts(css(".run-number")), tab.texts(css(".run small")))
  List.filled_by(numbers.size, i => "{numbers[i]}: {places[i]}")
}

fn glow(tab: BrowserTab) -> Text { figures(tab)[3] }

test "skipping dialogue leaves the narration's run, and all the counts, and is kept" {
  tab = open_with(dialogue + lamp)
  both: List<Text> = ["1: Paragraphs 1–4", "2: Paragraph 6"]
  expect not tab.is_checked("Skip dialogue") and listed_runs(tab) == both and glow(tab) == "89%"
  flip_switch(tab)
  for _ in 0..2 {
    expect tab.is_checked("Skip dialogue") and listed_runs(tab) == ["1: Paragraph 6"]
    expect figures(tab) == ["38", "9", "4.2", "44%"]
    expect description(tab) == "A cave of 6 strands"
    tab.reload()
  }

  tab.click(role(:tab, "Text"))
  expect tab.texts(css(".glowing")).join(" ") == lamp
  flip_switch(tab)
  expect listed_runs(tab) == both and glow(tab) == "89%"
  tab.reload()
  expect not tab.is_checked("Skip dialogue") and listed_runs(tab) == both
}

test "when only dialogue would glow, the page says that it's skipped" {
  set_time_limit(120s)
  tab = open_with(
    each(
      "“We took the lamp. We found the stairs. We climbed them slowly. We shut the door.”",
      "\"You came,\" he said.\n\"You asked.\"\n\"I ask every year.\"\n\"Not like that.\"",
      "‘We didn’t take it. We didn’t find it. We didn’t climb it. We didn’t shut it.’",
      "“He called it ‘home’. She called it ‘work’. They called it ‘luck’. We called it ‘rain’.”",
    )
  )
  expect tab.count(css(".run")) == 1 and tab.count(css(".run li")) == 4
  expect not tab.screen().contains("skipped")
  flip_switch(tab)
  expect tab.is_visible("Nothing glows.") and listed_runs(tab) == [] and glow(tab) == "0%"
  expect tab.has_text(css(".no-runs"), "Dialogue is skipped, and no four sentences of narration")
  expect tab.texts(css(".rule"))[0].ends_with("one mark at most. Dialogue is skipped.")
}

test "with the switch off, the message for when nothing glows doesn't speak of dialogue" {
  tab = open_with("“Go.”")
  expect tab.texts(css(".no-runs"))[0].ends_with(
    "No four sentences in a row are that much alike. Loosen the match to hear fainter echoes."
  )
  expect not tab.screen().contains("skipped")
}

test "narration that quotes a word isn't skipped" {
  tab = open_still()
  flip_switch(tab)
  paste_chapter(
    tab,
    "He called it “home”. She called it “work”. They called it “luck”. We called it “rain”.",
  )
  expect tab.texts(css(".run h3")) == ["4 sentences of 4 words"] and glow(tab) == "100%"
}

test "narration glows after speech that's closed, or whose paragraph has ended" {
  tab = open_still()
  flip_switch(tab)
  speech = each(
    "“Go up and see what is making all that noise on the roof,” he said. ",
    "“We waited there for most of the night and nobody came to the door at all.\n",
  )
  paste_chapter(tab, speech + lamp)
  expect tab.texts(css(".run .words")).join(" ") == lamp and glow(tab) == "80%"
}

test "the switch is shared between tabs, and can be reached on a phone" {
  first = open_with(dialogue + lamp)
  second = open_still()
  flip_switch(first)
  expect second.is_checked("Skip dialogue") and listed_runs(second) == ["1: Paragraph 6"]
  second.resize(390, 800)
  box = second.bounding_box(css(".skip"))
  expect box.x >= 0.0 and box.x + box.width <= 390.0 and box.y + box.height <= 800.0
  expect not second.overflows_horizontally(css("html"))
  expect not second.overflows_horizontally(css("#leaf"))
  flip_switch(second)
  expect not first.is_checked("Skip dialogue") and listed_runs(first).size == 2
}

test "dialogue can be rewritten while it's skipped, and the glow follows the marks as they're typed" {
  tab = open_with(dialogue + lamp)
  flip_switch(tab)
  open_sentence(tab, "“I did.”")
  tab.type("Sentence", "“I do.”")
  expect tab.texts(css(".editor [role=status]")) == ["2 words"]
  tab.click(css(".sentence", text: "She took the lamp."))
  expect tab.texts(css(".editor [role=status]")) == ["4 words, glowing in run 1"]
  tab.type("Sentence", "She took “the lamp.")
  expect glow(tab) == "0%"
  tab.type("Sentence", "She took “the lamp.”")
  expect glow(tab) == "44%"

  // Another tab's switch doesn't end the rewrite here.
  flip_switch(open_still())
  expect glow(tab) == "89%" and tab.value("Sentence") == "She took “the lamp.”"
  expect chapter(tab) == dialogue.replace("did", "do") + lamp.replace("the lamp.", "“the lamp.”")
}

test "speech that trails off is cut from its speaker, so two lines can be a run" {
  tab = open_with("“Wait…” Mara said.\n“No…” Tom said.")
  expect tab.count(css(".run")) == 1 and tab.texts(css(".run .length")) == ["1", "2", "1", "2"]
}

test "only the strongest mark after a word is compared" {
  tab = open_with(
    "He went (alone), then slept. She ran (home) and wept. They sat (still) and ate. We hid (there) all day."
  )
  tab.click("Same")
  expect tab.texts(css(".run h3")) == ["4 sentences of 5 words"]
  rewrite_first(tab, "He went alone, then slept.")
  for choice in ["Same", "Close"] {
    tab.click(choice)
    expect tab.is_visible("Nothing glows.")
  }

  tab.click("Any")
  expect tab.texts(css(".run h3")) == ["4 sentences of 5 words"]
}
