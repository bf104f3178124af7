import test_tabs { BrowserTab, TestColor, css, open_tab, wait }

import ./cave { cave_of }
import ./helpers/actions { flip_switch, open_with, paste_chapter }
import ./helpers/canvas { click_at, is_amber, is_chalk, label_at }
import ./helpers/reading { description, figures, listed_changes }
import ./helpers/texts { dialogue }
import ./shelf

with test_tabs

// Its lengths are 3, 4, 3 and 3, and then 12 and 1 in a second paragraph.
const uneven = "We went down. We got very wet. We saw it. We came up.\nThen at last the whole of the roof fell away from us. Oh!"

// Six bars have 64 pixels each, with 0.6 of that between paragraphs, and are centered past the
// axis.
fn bar_x(tab: BrowserTab, slot: F64) -> F64 {
  (tab.bounding_box(css("#cave")).width + 46.0 - 24.0 - 6.6 * 64.0) / 2.0 + slot * 64.0
}

// The axis runs to 14 words, from 72 pixels below the top to 84 above the bottom.
fn level(tab: BrowserTab, words: F64) -> F64 {
  72.0 + words * (tab.bounding_box(css("#cave")).height - 156.0) / 14.0
}

fn is_painted(tab: BrowserTab, slot: F64, words: F64) -> Bool {
  color = tab.color_at(css("#cave"), bar_x(tab, slot) + 18.0, level(tab, words))
  color.r + color.g + color.b > 330
}

test "straightened, each sentence is a bar as long as its word count, and a run is amber" {
  tab = open_with(uneven)
  tab.click("Straighten")
  expect description(tab) == "A bar chart of 6 sentences of 1–12 words"
  for (slot, words) in [(0.5, 3.0), (1.5, 4.0), (2.5, 3.0), (3.5, 3.0), (5.1, 12.0), (6.1, 1.0)] {
    expect is_painted(tab, slot, 0.1) and is_painted(tab, slot, words - 0.1)
    expect not is_painted(tab, slot, words + 0.1)
    expect is_amber(tab.color_at(css("#cave"), bar_x(tab, slot), level(tab, 0.5))) == (slot < 4.0)
  }

  expect label_at(tab, bar_x(tab, 1.5), level(tab, 2.0)) == ["4 words", "We got very wet."]
}

test "a bar of skipped dialogue is as long as ever, but isn't amber" {
  tab = open_with("“{uneven}")
  tab.click("Straighten")
  expect is_amber(tab.color_at(css("#cave"), bar_x(tab, 1.5), level(tab, 0.5)))
  flip_switch(tab)
  expect not is_amber(tab.color_at(css("#cave"), bar_x(tab, 1.5), level(tab, 0.5)))
  expect is_painted(tab, 1.5, 3.9) and not is_painted(tab, 1.5, 4.1)
}

test "a bar can be rewritten, and the cave has the change" {
  tab = open_with(uneven)
  tab.click("Straighten")
  click_at(tab, bar_x(tab, 6.1), level(tab, 0.5))
  tab.type("Sentence", "Oh, but the stone was fine!")
  tab.click("Done")
  expect is_painted(tab, 6.1, 5.9) and not is_painted(tab, 6.1, 6.1)
  tab.click("Back to the cave")
  expect description(tab) == "A cave of 2 strands" and not is_painted(tab, 6.1, 11.0)
}

test "changing one's mind halfway ends where the last press asked" {
  tab = open_tab("/")
  tab.set_frame_rate(10)
  paste_chapter(tab, uneven)
  for label in ["Straighten", "Back to the cave", "Straighten"] {
    tab.click(label)
    wait(500ms)
  }

  wait(1s)
  expect is_painted(tab, 5.1, 11.9) and not is_painted(tab, 5.1, 12.1)
}

test "the chart opens on the part of a long chapter that was in view" {
  tab = open_with("{"Drip. Drip, drip.\n".repeat(60)}Last of all.")
  tab.type("Walk through the chapter", "1000")
  tab.click("Straighten")
  right = tab.bounding_box(css("#cave")).width - 30.0
  expect label_at(tab, right, 100.0) == ["3 words", "Last of all."]
}

// Whether there's a line across the bare part of the chart, on the pixel just above this level.
fn has_line(tab: BrowserTab, x: F64, words: F64) -> Bool {
  tab.color_at(css("#cave"), x, level(tab, words).round() - 0.5).b > 60
}

test "the chart has a gridline every two words, and a dashed line at the average" {
  tab = open_with(uneven)
  tab.click("Straighten")
  expect [0.0, 1.0, 2.0, 3.0, 14.0].map(words => has_line(tab, 67.0, words))
    == [true, false, true, false, true]

  // There are 26 words in 6 sentences.
  expect has_line(tab, 61.0, 26.0 / 6.0) and not has_line(tab, 67.0, 26.0 / 6.0)
}

test "a bar is notched just where its sentence pauses" {
  tab = open_with(uneven.replace("at last", "at last,"))
  tab.click("Straighten")
  is_notched = [2.0, 3.0, 4.0].map(
    words => tab.color_at(css("#cave"), bar_x(tab, 5.1) - 12.0, level(tab, words)).b < 90
  )
  expect is_notched == [false, true, false]
}

// The lengths of the sentences at the left and right margins, and of any that lie outside them.
fn at_the_margins(tab: BrowserTab, left: F64, y: F64) -> List<Text?> {
  right = tab.bounding_box(css("#cave")).width - 24.0
  [left - 15.0, left, right, right + 15.0].map(x => label_at(tab, x, y).first().map(it => Text(it)))
}

test "Show all brings the first and last strands into the frame, and the first and last bars" {
  set_time_limit(120s)
  tab = open_with(dialogue.repeat(60))
  tab.resize(each(1280, 390), 800)
  expect description(tab) == "A cave of 300 strands"
  expect figures(tab)[0] == "1,320" and tab.count(css(".run")) == 60
  tab.click("Show all")
  expect at_the_margins(tab, 24.0, 72.1) == [none, "2 words", "14 words", none]
  tab.click("Straighten")
  tab.click("Show all")
  expect at_the_margins(tab, 46.0, 73.0) == [none, "2 words", "14 words", none]
}

test "in the whole of 20,000 words, the strands and bars can be seen, and so can one short run" {
  set_time_limit(120s)
  half = "Hush.\nThen, for a long while, nothing at all fell.\n".repeat(999)
  tab = open_with("{half}{"So, on, on, on.\n".repeat(4)}{half}")
  tab.resize(390, 800)
  tab.click("Show all")

  // The run is half way between the margins.
  expect is_amber(tab.color_at(css("#cave"), 195.0, 72.0))
  for x in [30.0, 185.0, 360.0] {
    color = tab.color_at(css("#cave"), x, 72.0)
    expect color.g > 140 and not is_amber(color)
  }

  tab.click("Straighten")
  tab.click("Show all")
  expect is_amber(tab.color_at(css("#cave"), 206.0, 100.0))
  for x in [50.0, 196.0, 360.0] {
    color = tab.color_at(css("#cave"), x, 100.0)
    expect color.g > 140 and not is_amber(color)
  }
}

// The longest unbroken stretch of the run numbers' own amber, in a sample of these rows.
fn widest_number(tab: BrowserTab, top: F64, rows: Int) -> Int {
  var widest = 0
  for row in 0..rows by 2 {
    var width = 0
    for x in 100..150 {
      color = tab.color_at(css("#cave"), F64(x), top + F64(row))
      is_number = color.r >= 253 and 188 <= color.g <= 192 and 90 <= color.b <= 94
      width = if is_number { width + 1 } else { 0 }
      widest = max(widest, width)
    }
  }

  widest
}

test "after Show all, the run numbers are separate discs, in the cave and in the chart" {
  set_time_limit(120s)
  tab = open_with(dialogue.repeat(60))
  tab.resize(each(1280, 390), 800)
  tab.click("Show all")
  expect 5 <= widest_number(tab, 50.0, 38) <= 14
  tab.click("Straighten")
  tab.click("Show all")
  expect 8 <= widest_number(tab, tab.bounding_box(css("#cave")).height - 94.0, 8) <= 20
}

fn colors_along(tab: BrowserTab, y: F64, from: F64, count: Int) -> List<TestColor> {
  List.filled_by(count, i => tab.color_at(css("#cave"), from + F64(i), y))
}

// Whether a paragraph's number is written above this point, with bare rock on either side.
fn has_number(tab: BrowserTab, x: F64) -> Bool {
  lit = colors_along(tab, 46.0, x - 16.0, 33).map(color => color.g > 130)
  lit.has(true) and not lit[..4].has(true) and not lit[29..].has(true)
}

test "in the whole of a long chapter, one change can be seen and opened, among paragraph numbers" {
  set_time_limit(120s)
  rewritten = "“I did ask, every year, and you never once came.”"
  tab = open_with(
    "“You came.”\n“You asked.”\n“I did.”\n“I know.”\n{shelf.sample.lines()[0]}\n".repeat(60)
  )
  tab.click("Show all")
  lane = (tab.bounding_box(css("#cave")).width - 48.0) / 300.0
  own = 24.0 + 152.5 * lane
  click_at(tab, own, 73.0)
  expect tab.value("Sentence") == "“I did.”"
  tab.type("Sentence", rewritten)
  tab.click("Done")
  expect listed_changes(tab) == ["“I did.”>{rewritten}"]
  expect tab.texts(css(".change h3")) == ["Paragraph 153"] and tab.is_disabled("Zoom out")

  // The fifth paragraph's 63 words reach the floor, so the middle of these 10 is 47 pixels down.
  expect label_at(tab, 24.0 + 299.5 * lane, 650.0).first() == "27 words"
  expect colors_along(tab, 119.0, own - 20.0, 16).count(color => is_chalk(color)) >= 5
  expect not colors_along(tab, 119.0, own + 10.0, 16).any(color => is_chalk(color))
  expect [20, 100, 160, 220, 280].all(number => has_number(tab, 24.0 + (F64(number) - 0.5) * lane))

  // Each five paragraphs take the room of ten bars, and the last has no gap after it.
  tab.click("Straighten")
  tab.click("Show all")
  bar = (tab.bounding_box(css("#cave")).width - 70.0) / 599.4
  expect is_chalk(tab.color_at(css("#cave"), 46.0 + 303.7 * bar, 64.0))
  expect not is_chalk(tab.color_at(css("#cave"), 46.0 + 313.7 * bar, 64.0))
  expect [20, 100, 160, 220, 280].all(
    number => has_number(tab, 46.0 + (2.0 * F64(number) - 3.1) * bar)
  )
}

// Scrolls and slides toward a point of the cave, at the closest zoom. Returns where it is then.
fn go_to(tab: BrowserTab, space: camera.Room, point: Point) -> Point {
  wanted = space.confine(Placement {
    x: 100.0 - point.x * space.most,
    y: (150.0 - point.y * space.most).round(),
    scale: space.most,
  })

  step = (1000.0 * (space.progress(wanted) else panic("it strays out of the frame"))).round()
  tab.scroll_by(css("#cave"), 0.0, -200_000.0)
  tab.scroll_by(css("#cave"), 0.0, ceiling_height - wanted.y)
  tab.type("Walk through the chapter", step.to_fixed(0))
  Point { x: space.at_progress(wanted, step / 1000.0).x, y: wanted.y } + point * space.most
}

test "close up, a sentence of 5,000 words can be seen, read and clicked all the way down" {
  set_time_limit(240s)
  text = "and the rain came down ".repeat(1000).trim()
  tab = open_with(text)
  tab.resize(each(1280, 390), 800)
  while not tab.is_disabled("Zoom in") { tab.click("Zoom in") }
  (hung, box) = (layout.hang(cave_of(text)), tab.bounding_box(css("#cave")))
  space = camera.room_of(hung, Frame { width: box.width.round(), height: box.height.round() })
  for word in [1000, 2000, 3000, 4000, 5000] {
    band = hung.rings[0][word - 1].toward(hung.rings[0][word], 0.5)
    at = go_to(tab, space, band.center)
    expect tab.color_at(css("#cave"), at.x, at.y).r > 100

    // The word is "down", which is some 35 pixels wide.
    start = at.x + (band.radius + 0.6) * space.most
    expect start + 40.0 < box.width
    expect colors_along(tab, at.y, start, 40).count(color => color.g > 130) >= 4
    click_at(tab, at.x, at.y)
    expect tab.value("Sentence") == text
    tab.click("Done")
  }
}
