// In the cave, each line is a paragraph. But text from an email, a PDF or an old e-book has a line
// break every 70 characters or so, and this takes those out as the text comes in.
import unicode

import ./abbreviations { Abbreviations }
import ./cave
import ./spans
import ./wording
import ./words

part proofs/wrapping

// Lines are wrapped at a width between these, in characters.
const narrowest = 30
const widest = 120

// Text as it comes in. If that took out a line break, `unjoined` is the text with all of them.
pub data Arrival { text: Text, unjoined: Text? }

pub fn take_in(text: Str, listed: Abbreviations) -> Arrival {
  spec whole = text.replace("\r\n", "\n").replace("\r", "\n").replace("\u{2029}", "\n")
  claim result.text == unwrap(text, listed)
  claim if result.text == whole { result.unjoined is none } else { result.unjoined == whole }

  (unwrapped, unjoined) = (unwrap(text, listed), lines_of(text).join("\n"))
  Arrival { text: unwrapped, unjoined: if unjoined == unwrapped { none } else { unjoined } }
}

fn unwrap(text: Str, listed: Abbreviations) -> Text {
  // Text with a long line, or with none that begins with a small letter, keeps every line break.
  spec pasted = lines_of(text)
  claim if any line in pasted { line.char_count() > 120 } { result == pasted.join("\n") }
  claim if every line in pasted { not begins_small(line) } { result == pasted.join("\n") }

  // Joining lines never loses, adds, changes or reorders a word.
  claim wording.in_text(result) == wording.in_text(text)

  lines = lines_of(text)
  proof joining(lines, '\n')
  if not may_be_wrapped(lines) { return lines.join("\n") }
  var result = List<Text>(), block = List<Text>()
  for at, line in lines {
    invariant words_in(result) + words_in(block) == words_in(lines[..at])

    if not unicode.trim(line).is_empty() {
      block.push(line)
      continue
    }

    result.append(paragraphs_of(block, listed) + [line])
    block.clear()
  }

  result.append(paragraphs_of(block, listed))
  proof joining(result, '\n')
  result.join("\n")
}

spec fn words_in(lines: [Text]) -> List<List<Char>> {
  lines.flat_map(line => wording.in_text(line))
}

fn lines_of(text: Str) -> List<Text> {
  // The lines are the whole text, with one kind of line break, and are cut at every one.
  claim result.join("\n")
    == text.replace("\r\n", "\n").replace("\r", "\n").replace("\u{2029}", "\n")
  claim every line in result { not line.bytes.has('\n') }
  claim words_in(result) == wording.in_text(text)

  plain = text.replace("\r\n", "\n").replace("\r", "\n").replace("\u{2029}", "\n")
  lines = plain.split('\n').list().map(line => Text(line))
  proof replacing(text, "\r\n")
  proof replacing(text.replace("\r\n", "\n"), "\r")
  proof replacing(text.replace("\r\n", "\n").replace("\r", "\n"), "\u{2029}")
  proof parts_rejoin(plain, lines, "\n")
  proof joining(lines, '\n')
  lines
}

// Wrapping can only be guessed at, and a wrong guess costs the writer a paragraph. So no guess is
// made unless the whole text has both signs of it.
fn may_be_wrapped(lines: [Text]) -> Bool {
  lines.all(line => line.char_count() <= widest) and lines.any(line => begins_small(line))
}

// A block is some lines that have no blank one among them.
fn paragraphs_of(block: [Text], listed: Abbreviations) -> List<Text> {
  claim words_in(result) == words_in(block)

  width = wrap_width(block)
  is_end = List.filled_by(block.size, i => {
    i + 1 == block.size or not runs_on(block[i], block[i + 1], width, listed)
  })

  var paragraphs = List<Text>()
  parts = spans.cut_after(is_end)
  for at, part in parts {
    invariant words_in(paragraphs) == words_in(block[..if at == 0 { 0 } else { parts[at - 1].to }])

    paragraphs.push(joined(block[part.from..part.to]))
  }

  paragraphs
}

fn joined(lines: [Text]) -> Text {
  claim wording.in_text(result) == words_in(lines)

  if lines is [only] { return only }
  trimmed = lines.map(line => Text(line.trim()))
  prove every i in 0..lines.size { wording.in_text(trimmed[i]) == wording.in_text(lines[i]) } by {
    trimming(lines[i])
  }

  proof flat_map_same(trimmed, line => wording.in_text(line), lines, line => wording.in_text(line))
  proof joining(trimmed, ' ')
  trimmed.join(" ")
}

// A block was wrapped if at least half of its full lines break off in the middle of a sentence.
fn wrap_width(block: [Text]) -> Int? {
  width = try block.map(line => line.char_count()).max()
  full = block[..block.size - 1].filter(line => is_full(line, width))
  broken = full.count(line => not looks_finished(line))
  if width >= narrowest and broken > 0 and 2 * broken >= full.size { width } else { none }
}

fn runs_on(line: Str, next: Str, width: Int?, listed: Abbreviations) -> Bool {
  if width is some(columns) and is_full(line, columns) { return true }
  if ends_in_abbreviation(line, listed) { return true }
  not looks_finished(line) and begins_small(next)
}

fn begins_small(line: Str) -> Bool {
  unicode.trim(line).char_list().first() is some(c) and unicode.is_lower(c)
}

fn is_full(line: Str, width: Int) -> Bool { 4 * line.char_count() >= 3 * width }

fn looks_finished(line: Str) -> Bool {
  unicode.trim(line).char_list().last()
    is some('.' | '?' | '!' | '…' | ':' | '—' | '"' | '”' | '\'' | '’' | '»' | ')')
}

fn ends_in_abbreviation(line: Str, listed: Abbreviations) -> Bool {
  last = unicode.words(line).last() else return false
  (_, word) =
    unicode.split_prefix_where(last, c => not (unicode.is_word_char(c) or words.is_digit(c)))
  listed.covers(word)
}

// The cave that grows from pasted text has that text's words, however its lines were joined.
pub proof fn grows_what_is_pasted(text: Str, listed: Abbreviations) {
  spec unwrapped = unwrap(text, listed)
  claim cave.grow(unwrapped.char_list(), listed).wording() == wording.of(text.char_list())
}
