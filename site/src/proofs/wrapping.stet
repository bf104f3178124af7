// Each of the ways in which unwrap handles text leaves its words as they were.
part of wrapping

// The spaces that `trim` takes off, which include both kinds of line break.
spec fn is_blank(byte: u8) -> Bool { byte is ' ' | '\t' | '\n' | '\r' | 12 }

proof fn round_a_blank(left: [u8], blank: u8, right: [u8]) {
  require is_utf8(left) and is_blank(blank) and is_utf8(right)
  claim is_utf8(left + [blank] + right)
  claim wording.in_text(left + [blank] + right) == wording.in_text(left) + wording.in_text(right)

  utf8_chars_join(left, [blank])
  wording.round_a_space(wording.chars_of(left), Char(blank), wording.chars_of(right))
}

proof fn cut_at_blank(text: [u8], at: Int) {
  require is_utf8(text) and 0 <= at < text.size and is_blank(text[at])
  claim is_utf8(text[..at]) and is_utf8(text[at + 1..])
  claim wording.in_text(text) == wording.in_text(text[..at]) + wording.in_text(text[at + 1..])

  round_a_blank(text[..at], text[at], text[at + 1..])
}

proof fn cut_at_separator(text: [u8], at: Int) {
  require is_utf8(text) and 0 <= at <= text.size - 3 and text[at..at + 3] == "\u{2029}"
  claim is_utf8(text[..at]) and is_utf8(text[at + 3..])
  claim wording.in_text(text) == wording.in_text(text[..at]) + wording.in_text(text[at + 3..])

  spec (left, right) = (text[..at], text[at + 3..])
  prove text == left + "\u{2029}".bytes + right
  prove wording.chars_of(text) == wording.chars_of(left) + ['\u{2029}'] + wording.chars_of(right)
  wording.round_a_space(wording.chars_of(left), '\u{2029}', wording.chars_of(right))
}

proof fn joining(lines: [Text], blank: u8) {
  require is_blank(blank)
  claim is_utf8(lines.join([blank]))
  claim wording.in_text(lines.join([blank])) == words_in(lines)

  if lines.size > 1 {
    joining(lines[..lines.size - 1], blank)
    round_a_blank(lines[..lines.size - 1].join([blank]), blank, lines[lines.size - 1])
  }
}

proof fn replacing(text: [u8], ending: [u8]) {
  decreases text.size
  require is_utf8(text) and (ending == "\r\n" or ending == "\r" or ending == "\u{2029}")
  claim is_utf8(text.replace(ending, "\n"))
  claim wording.in_text(text.replace(ending, "\n")) == wording.in_text(text)

  if text.find_bytes(ending) is some(at) {
    if ending.size == 3 { cut_at_separator(text, at) } else { cut_at_blank(text, at) }
    if ending.size == 2 { cut_at_blank(text[at + 1..], 0) }

    replacing(text[at + ending.size..], ending)
    round_a_blank(text[..at], '\n', text[at + ending.size..].replace(ending, "\n"))
  }
}

proof fn trimming(text: [u8]) {
  require is_utf8(text)
  claim wording.in_text(text.trim()) == wording.in_text(text)

  spec from = spaces_from(text, 0)
  without_blanks(text, from, spaces_back(text, from, text.size))
}

proof fn without_blanks(text: [u8], from: Int, to: Int) {
  decreases from + text.size - to
  require is_utf8(text) and 0 <= from <= to <= text.size
  require every at in 0..text.size { from <= at < to or is_blank(text[at]) }
  claim wording.in_text(text[from..to]) == wording.in_text(text)

  if from > 0 {
    cut_at_blank(text, 0)
    without_blanks(text[1..], from - 1, to - 1)
  } else if to < text.size {
    cut_at_blank(text, text.size - 1)
    without_blanks(text[..text.size - 1], from, to)
  }
}
