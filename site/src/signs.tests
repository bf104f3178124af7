import ./helpers/sights { Look, Passages, Stage, cave_from, chapter_of, see }

fn numbers(signs: [Sign]) -> List<Int> { signs.map(sign => sign.number).sorted() }

test "no paragraph's number overlaps another or a run's, or is cut off" (
  passages: Passages,
  look: Look,
) {
  sight = see(chapter_of(passages), look)
  left = if look.straightness == :chart { 42.0 } else { 0.0 }
  for i, sign in sight.numbered {
    (x, y, half) = (sign.center.x, sign.center.y, 3.5 * F64("{sign.number}".size))
    expect sight.numbered[..i].all(it => (x - it.center.x).abs() > half + it.width / 2.0)
    expect sight.badges.all(it => {
      nearest = Point {
        x: it.center.x.clamp(x - half, x + half),
        y: it.center.y.clamp(y - 6.0, y + 6.0),
      }

      it.center.distance_to(nearest) >= it.radius - 0.001
    })

    expect left <= x - half
      and x + half <= look.screen.width
      and 7.0 <= y < look.screen.height - 56.0
  }
}

test "at any zoom, each paragraph in view has its own number or one nearby" (
  passages: Passages,
  look: Look,
) {
  cave = chapter_of(passages)
  sight = see(cave, Look { ..look, straightness: each(Stage.cave, :chart) })
  expect sight.numbered.is_empty() == cave.strands.is_empty()
  for piece in sight.pieces {
    number = cave.segments[piece.segment].strand + 1
    if not piece.rings.any(ring => sight.viewpoint.shows(ring)) { continue }
    own = sight.pieces
      .filter(it => cave.segments[it.segment].strand + 1 == number)
      .flat_map(it => it.rings)
    expect sight.numbered.any(sign => {
      if sign.number == number {
        own.any(ring => (ring.center.x - sign.center.x).abs() <= ring.radius + 60.0)
      } else {
        own.any(ring => (ring.center.x - sign.anchor).abs() <= 180.0)
      }
    })
  }
}

test "with room every paragraph is numbered, and in Show all the round ones are" {
  for straightness in [Stage.cave, :chart] {
    expect numbers(
      see(cave_from([(:prose, 18 * 9)]), Look { screen: :desktop, straightness }).numbered
    ) == [1, 2, 3, 4, 5, 6, 7, 8, 9]
  }

  long = cave_from([(:talk, 1320)])
  expect numbers(see(long, Look { screen: :phone, straightness: :cave }).numbered)
    == [1, 50, 100, 150, 200, 250, 300]
  expect numbers(see(long, Look { screen: :phone, straightness: :chart }).numbered)
    == [1, 50, 100, 150, 200, 250, 300]
}

test "close up, a long paragraph keeps its number when its beginning is out of view" {
  cave = cave_from([(:drips, 2), (:one_paragraph, 1000), (:drips, 2)])
  look = Look {
    screen: :phone,
    zoom: 255,
    across: 128,
    down: 50,
    straightness: each(Stage.cave, :chart),
  }

  expect numbers(see(cave, look).numbered).has(3)
}
