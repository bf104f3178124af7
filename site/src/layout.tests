import ./cave { cave_of }

const paragraph = "We went down, slowly; the rope—such as it was—held. Did it? It did."

test "a segment is drawn exactly as long as its word count, from the tip of the one before" {
  layout = hang(cave_of(paragraph))
  drawn = layout.rings.map(
    rings => List
      .filled_by(rings.size - 1, i => rings[i].center.distance_to(rings[i + 1].center))
      .sum()
      .round_to(6)
  )
  expect drawn == [11.0, 2.0, 2.0]
  expect layout.rings[0][0].center == Point { x: 6.5, y: 0.0 }
  expect layout.rings[1][0] == layout.rings[0][11] and layout.rings[2][0] == layout.rings[1][2]
  expect layout.depth == layout.rings[2][2].center.y
}

test "the same paragraph is drawn the same in another lane" {
  alone = hang(cave_of(paragraph)).rings.flatten()
  third = hang(cave_of("One.\nTwo.\n{paragraph}")).rings[2..].flatten()
  expect third.size == alone.size
  for i, ring in third {
    expect ring.center.distance_to(alone[i].center + Point { x: 2.0 * lane_width }) < 0.000001
    expect ring.radius == alone[i].radius
  }
}
