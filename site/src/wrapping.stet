// In the cave, each line is a paragraph. But text from an email, a PDF or an old e-book has a line
// break every 70 characters or so, and this takes those out as the text comes in.
import unicode

import ./abbreviations { Abbreviations }
import ./spans

// Lines are wrapped at a width between these, in characters.
const narrowest = 30
const widest = 120

pub fn unwrap(text: Str, listed: Abbreviations) -> Text {
  // Text with a long line, or with none that begins with a small letter, keeps every line break.
  spec pasted = lines_of(text)
  claim if any line in pasted { line.char_count() > 120 } { result == pasted.join("\n") }
  claim if every line in pasted { not begins_small(line) } { result == pasted.join("\n") }

  lines = lines_of(text)
  if not may_be_wrapped(lines) { return lines.join("\n") }
  var result = List<Text>(), block = List<Text>()
  for line in lines {
    if not unicode.trim(line).is_empty() {
      block.push(line)
      continue
    }

    result.append(paragraphs_of(block, listed) + [line])
    block.clear()
  }

  (result + paragraphs_of(block, listed)).join("\n")
}

fn lines_of(text: Str) -> List<Text> {
  text.replace("\r\n", "\n").replace("\r", "\n").split('\n').list().map(line => Text(line))
}

// Wrapping can only be guessed at, and a wrong guess costs the writer a paragraph. So no guess is
// made unless the whole text has both signs of it.
fn may_be_wrapped(lines: [Text]) -> Bool {
  lines.all(line => line.char_count() <= widest) and lines.any(line => begins_small(line))
}

// A block is some lines that have no blank one among them.
fn paragraphs_of(block: [Text], listed: Abbreviations) -> List<Text> {
  width = wrap_width(block)
  is_end = List.filled_by(block.size, i => {
    i + 1 == block.size or not runs_on(block[i], block[i + 1], width, listed)
  })

  spans.cut_after(is_end).map(part => {
    if part.size() == 1 { return block[part.from] }
    block[part.from..part.to].map(line => Text(line.trim())).join(" ")
  })
}

// A block was wrapped if at least half of its full lines break off in the middle of a sentence.
fn wrap_width(block: [Text]) -> Int? {
  width = try block.map(line => line.char_count()).max()
  full = block[..block.size - 1].filter(line => is_full(line, width))
  broken = full.count(line => not looks_finished(line))
  if width >= narrowest and broken > 0 and 2 * broken >= full.size { width } else { none }
}

fn runs_on(line: Str, next: Str, width: Int?, listed: Abbreviations) -> Bool {
  if width is some(columns) and is_full(line, columns) { return true }
  if ends_in_abbreviation(line, listed) { return true }
  not looks_finished(line) and begins_small(next)
}

fn begins_small(line: Str) -> Bool {
  unicode.trim(line).char_list().first() is some(c) and unicode.is_lower(c)
}

fn is_full(line: Str, width: Int) -> Bool { 4 * line.char_count() >= 3 * width }

fn looks_finished(line: Str) -> Bool {
  unicode.trim(line).char_list().last()
    is some('.' | '?' | '!' | '…' | ':' | '—' | '"' | '”' | '\'' | '’' | '»' | ')')
}

fn ends_in_abbreviation(line: Str, listed: Abbreviations) -> Bool {
  last = unicode.words(line).last() else return false
  listed.covers(unicode.split_prefix_where(last, c => not unicode.is_word_char(c)).1)
}
