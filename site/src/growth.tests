import ./cave { cave_of }

fn left_standing(before: Str, after: Str) -> List<F64> {
  carry_over(complete(cave_of(before)), cave_of(before), cave_of(after))
}

test "an edit regrows only its own sentence, from the first word that changed" {
  text = "It was dark. We went on down. It was dark."
  expect left_standing(text, "It was dark. We went back up again. It was dark.") == [3.0, 2.0, 3.0]
  expect left_standing(text, "It was dark. We, alone, went on. It was dark.") == [3.0, 0.0, 3.0]
  expect left_standing(text, "It was dark. It was dark.") == [3.0, 3.0]
  expect left_standing(text, "It was dark. Hush. We went on down. It was dark.")
    == [3.0, 0.0, 4.0, 3.0]
  expect left_standing(text, "Hush. We went on down. Oh.") == [0.0, 4.0, 0.0]
}

test "a new chapter grows from nothing" {
  expect left_standing("", "One two. Three.") == [0.0, 0.0]
  expect left_standing("One two. Three.", "") == []
}

test "strands grow side by side, each from the ceiling down" {
  cave = cave_of("One. Two three four five. Six.\nSeven eight nine ten eleven twelve.")
  var grown = List.filled(4, 0.0)
  advance(edit grown, cave, 0.25)

  // Each has six words to go, so it gains a quarter of 13 + 0.6 × 6.
  expect grown.map(words => words.round_to(2)) == [1.0, 3.15, 0.0, 4.15]
  expect not is_complete(grown, cave)
  advance(edit grown, cave, 0.25)
  expect is_complete(grown, cave)
}
