// The punctuation that shapes a sentence. Quotation marks don't, since they add no pause.
import ./words

pub table Mark | label: Str {
  comma        | "Comma"
  semicolon    | "Semicolon or colon"
  dash         | "Dash"
  bracket      | "Bracket"
  ellipsis     | "Ellipsis"
  stop         | "Full stop"
  question     | "Question"
  exclamation  | "Exclamation"
}

// The part of a gap that stays with the word before it. That ends at the gap's last space, so that
// a closing quotation mark stays behind and an opening one goes ahead.
pub fn closing_of(gap: [Char]) -> [Char] {
  gap[..gap.find_last_where(c => words.is_space(c)) else gap.size]
}

// The strongest mark in the gap after a word. `is_last` is for the last word of a paragraph.
pub fn strongest_in(gap: [Char], is_last: Bool = false) -> Mark? {
  // The "!" of "Dr. !Xabbu" belongs to the next word.
  closing = if is_last { gap } else { closing_of(gap) }
  if closing.has('?') { return :question }
  if closing.has('!') { return :exclamation }
  dots = gap.count(c => c == '.')
  if dots >= 2 or gap.has('…') { return :ellipsis }
  if gap.has(';') or gap.has(':') { return :semicolon }

  // The dot isn't a full stop in "Bros., who", nor in "the .NET one".
  opens_next = gap.last() == '.' and closing.size < gap.size
  if dots == 1 and not gap.has(',') and not opens_next { return :stop }
  if gap.any(c => c is '—' | '–' | '―') or is_typed_dash(gap) { return :dash }
  if gap.any(c => c is '(' | ')' | '[' | ']') { return :bracket }
  if gap.has(',') { return :comma }
  none
}

// A single hyphen that touches its word, as in "two- or three-day", isn't a dash.
fn is_typed_dash(gap: [Char]) -> Bool {
  gap.count(c => c == '-') >= 2 or gap.starts_with([' ', '-', ' '])
}

test "each kind of punctuation is recognized" {
  for (gap, mark) in [
    (",” ", Mark.comma), ("; ", :semicolon), (": ", :semicolon), ("—", :dash), ("--", :dash),
    (" - ", :dash), (" (", :bracket), ("), ", :bracket), ("… ", :ellipsis), (" . . . ", :ellipsis),
    (".) ", :stop), ("., ", :comma), ("?! ", :question), ("!” “", :exclamation),
  ] {
    expect strongest_in(gap.char_list()) == mark
  }
}

test "so is every dash and bracket" {
  expect strongest_in(each("–", "―", " – ", "---").char_list()) == :dash
  expect strongest_in(each(" [", "] ", ") ").char_list()) == :bracket
}

test "of two marks in a gap, the stronger counts" {
  strongest_first = ["?", "!", "…", ";", "—", ")", ","]
  for i, strong in strongest_first {
    for weak in strongest_first[i + 1..] {
      expect strongest_in("{weak}{strong} ".char_list()) == strongest_in(strong.char_list())
    }
  }
}

expect strongest_in(each("", " ", "” “", "- ").char_list()) is none
