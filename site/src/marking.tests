fn bracketed(parts: [Part]) -> Text {
  parts.map(part => if part.is_marked { "[{part.text}]" } else { part.text }).join("")
}

fn marked(was: Str, now: Str) -> Text {
  (before, after) = compare(was, now)
  "{bracketed(before)} > {bracketed(after)}"
}

test marked {
  "Nobody came.", "Nobody ever came."   => "Nobody came. > Nobody [ever] came."
  "I don’t know.", "I won’t know!"      => "I [don’t] know[.] > I [won’t] know[!]"
  "It fell 3.5 m.", "It sank by 3.6 m." => "It [fell 3.5] m. > It [sank by 3.6] m."
  "Late. Nobody.", "Late.¶Nobody."      => "Late. Nobody. > Late.[¶]Nobody."
  "Go. Up.", "Go.  Up."                 => "Go.[ ]Up. > Go.[  ]Up."
  "Go ❤\u{fe0f}", "Go ❄\u{fe0f}"        => "Go [❤\u{fe0f}] > Go [❄\u{fe0f}]"
  "", "It rained."                      => " > [It rained.]"
}

test "both texts are shown whole, and something is marked just if they differ" (
  start: Text,
  was: Text,
  now: Text,
) {
  (before, after) = compare(start + was, start + now)
  expect before.map(part => part.text).join("") == start + was
  expect after.map(part => part.text).join("") == start + now
  expect (before + after).any(part => part.is_marked) == (was != now)
}
