import test_tabs { css, open_blank_tab }

import ./helpers/sights { Look, Passages, Screen, Sight, Stage, cave_from, chapter_of, see }
import ./runs

test "no number covers another, or is cut off" (passages: Passages, look: Look) {
  sight = see(chapter_of(passages), look)
  frame = sight.viewpoint.frame
  left = if look.straightness == :chart { 42.0 } else { 0.0 }
  for i, badge in sight.badges {
    (x, y, radius) = (badge.center.x, badge.center.y, badge.radius)
    expect sight.badges[..i].all(
      it => (x - it.center.x).hypot(y - it.center.y) > radius + it.radius
    )
    expect left <= x - radius + 0.001 and x + radius - 0.001 <= frame.width
    expect 0.0 <= y - radius + 0.001 and y + radius <= frame.height - 48.0
  }
}

test "each number is next to the run that has that number in the list" (
  passages: Passages,
  look: Look,
) {
  is_chart = each(false, true)
  sight =
    see(chapter_of(passages), Look { ..look, straightness: if is_chart { :chart } else { :cave } })
  for badge in sight.badges {
    expect sight.rings_of(badge.number).any(ring => {
      (badge.center.x - ring.center.x).abs() <= ring.radius + 14.0
        and (is_chart or (badge.center.y - ring.center.y).abs() <= 45.0)
    })
  }
}

test "a run in view has its number, unless other runs or their numbers crowd it" (
  passages: Passages,
  look: Look,
) {
  is_chart = each(false, true)
  sight =
    see(chapter_of(passages), Look { ..look, straightness: if is_chart { :chart } else { :cave } })
  for number in 1..=sight.found.size {
    if sight.numbers().has(number) { continue }
    others = sight.badges.map(badge => badge.center)
      + sight.pieces
        .filter(
          piece => runs.holding(sight.found, piece.segment) is some(run) and run + 1 != number
        )
        .filter(_ => not is_chart)
        .map(piece => piece.rings[0].center)
    for ring in sight.rings_of(number).filter(ring => sight.is_in_the_open(ring.center)) {
      expect others.any(other => {
        (other.x - ring.center.x).abs() < ring.radius + 40.0
          and (is_chart or (other.y - ring.center.y).abs() < 60.0)
      })
    }
  }
}

test "a short run keeps its number when the ceiling is nearly out of view" {
  cave = cave_from([(:prose, 20), (:one_sentence, 588)])
  expect see(cave, Look { screen: :desktop, zoom: 5, down: 14, straightness: :cave }).numbers()
    == [1]
}

test "a number never hides the whole of a run" (passages: Passages, look: Look) {
  sight = see(chapter_of(passages), look)
  for number in 1..=sight.found.size {
    rings = sight.rings_of(number)
    if not rings.all(ring => sight.is_in_the_open(ring.center)) or rings.is_empty() { continue }
    expect rings.any(ring => {
      sight.badges.all(badge => badge.center.distance_to(ring.center) >= badge.radius)
    })
  }
}

test "with room, a run that crosses four strands has its number on each, and in the chart once" {
  cave = cave_from([(:talk, 44)])
  expect see(cave, Look { screen: :desktop, straightness: :cave }).numbers()
    == [1, 1, 1, 1, 2, 2, 2, 2]
  expect see(cave, Look { screen: :desktop, straightness: :chart }).numbers() == [1, 2]
}

test "no run loses its number to another run's repeats" {
  sight = see(cave_from([(:talk, 22 * 30)]), Look { screen: :desktop, straightness: :cave })
  expect every number in 1..=30 { sight.numbers().has(number) }
}

test "of sixty runs, as many are numbered as have room, and the numbers go up from left to right" {
  cave = cave_from([(:talk, 1320)])
  for (screen, stage, fewest) in [
    (Screen.desktop, Stage.cave, 30),
    (:desktop, :chart, 30),
    (:phone, :cave, 15),
    (:phone, :chart, 12),
  ] {
    sight = see(cave, Look { screen, straightness: stage })
    across = sight.badges.sorted_by(badge => badge.center.x.ordered_bits()).map(it => it.number)
    expect across == sight.numbers() and Set.of(across).size >= fewest
  }
}

test "the controls keep to the parts of the canvas that have no numbers" with test_tabs {
  tab = open_blank_tab()
  tab.set_reduced_motion(true)
  if each(false, true) { tab.add_touch_screen() }
  tab.resize(390, 800)
  tab.visit("/")
  cave = tab.bounding_box(css("#cave"))
  for control in tab.bounding_boxes(css(".stage button, .stage input")) {
    is_in_corner = control.x >= cave.x + cave.width - corner_size
      and control.y + control.height <= cave.y + corner_size
    expect is_in_corner or control.y >= cave.y + cave.height - footer_height
  }
}
