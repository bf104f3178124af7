import ./cave { cave_of }

fn tokens_in(text: Str) -> List<Token> { tokens_of(text.char_list(), cave_of(text)) }

// What becomes of each token between the edges. A "/" stands for a line break.
fn story(original: Str, chapter: Str) -> Text {
  (before, after) = (tokens_in(original.replace("/", "\n")), tokens_in(chapter.replace("/", "\n")))
  steps = align(before, after)
  told = steps[1..steps.size - 1].map(step => match step.fate {
    :same => before[step.before].text
    :rewritten => "{before[step.before].text}>{after[step.after].text}"
    :removed => "-{before[step.before].text}"
    :added => "+{after[step.after].text}"
  })

  told.join(" ").replace("\n", "/")
}

test "a chapter is its sentences, its line breaks and its lines without words" {
  expect tokens_in(" One.  Two.\n\n * * * \n#").map(it => (it.kind, it.text)) == [
    (:edge, ""), (:sentence, "One."), (:sentence, "Two."), (:line_break, "\n"),
    (:line_break, "\n"), (:ornament, "* * *"), (:line_break, "\n"), (:ornament, "#"), (:edge, ""),
  ]
}

test story {
  "", ""                               => ""
  "No./No./No.", "No.//No."            => "No. / -No. / No."
  "No. No. No.", "Oh. No. Ah."         => "No.>Oh. No. No.>Ah."
  "Go. No./No. Up.", "Go. /No. Up."    => "Go. -No. / No. Up."
  "Go. No./No. Up.", "Go. No./Up."     => "Go. No. / -No. Up."
  "Go.//Up.", "Go.//Oh.//Up."          => "Go. +/ +/ +Oh. / / Up."
  "Go./Up./No.", "No./Oh./Ah."         => "-Go. -/ -Up. -/ No. +/ +Oh. +/ +Ah."
  "We ran.", "We ran on./Oh."          => "We ran.>We ran on. +/ +Oh."
  "We ran.", "Oh./We ran on."          => "+Oh. +/ We ran.>We ran on."
  "Go. No./Up.", "Go. No./Oh. No./Up." => "Go. No. +/ +Oh. +No. / Up."
}

test "rewrites that are far apart in a long and repetitive chapter stay in their places" {
  lines = List.filled_by(2000, i => Text(if i % 2 == 0 { "No." } else { "Why?" }))
  var changed = copy lines
  changed[3] = "Oh."
  changed[1000] = ""
  changed[1990] = "Ah."
  (before, after) = (tokens_in(lines.join("\n")), tokens_in(changed.join("\n")))
  lost = align(before, after).filter(step => step.fate is :removed | :rewritten)
  expect lost.map(step => (step.before - 1) / 2) == [3, 1000, 1990]
}
