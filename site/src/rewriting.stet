// One sentence being rewritten, with the rest of the chapter held still round it.
import ./abbreviations { Abbreviations }
import ./cave { Cave, Segment }
import ./endings
import ./sentences
import ./spans { Span }
import ./wording
import ./words

pub type Rewrite {
  before: List<Char>,
  original: List<Char>,
  after: List<Char>,
  pub readonly draft: Text,
}

pub fn Rewrite.new(chars: [Char], place: Span) -> Rewrite {
  require place.to <= chars.size
  claim result.original_chapter() == chars
  claim result.is_of(chars, place) and not result.is_changed()

  original = chars[place.from..place.to]
  Rewrite {
    before: chars[..place.from],
    original,
    after: chars[place.to..],
    draft: Text.from_chars(original),
  }
}

pub spec fn Rewrite.is_of(self, chars: [Char], place: Span) -> Bool {
  place.to <= chars.size
    and @before == chars[..place.from]
    and @original == chars[place.from..place.to]
    and @after == chars[place.to..]
}

pub fn Rewrite.set_draft(edit self, draft: Str) {
  claim @original_chapter() == old @original_chapter()
  claim identical(self, Rewrite { ..old self, draft })

  @draft = draft
}

pub fn Rewrite.revert(edit self) {
  claim identical(self, Rewrite { ..old self, draft: @draft })
  claim @chapter() == old @original_chapter()

  @draft = Text.from_chars(@original)
}

// Where the sentence began, among the chapter's characters.
pub fn Rewrite.start(self) -> Size { @before.size }

pub fn Rewrite.is_changed(self) -> Bool { @draft.char_list() != @original }

pub fn Rewrite.original_chapter(self) -> List<Char> { @before + @original + @after }

pub fn Rewrite.chapter(self) -> List<Char> {
  spec typed = @draft.char_list()
  spec kept = if @is_changed() and typed.size == 0 and @after.size > 0 and @after[0] == ' ' {
    @after[1..]
  } else {
    @after
  }

  // The draft takes the sentence's place, and all else stays but for a deleted sentence's space.
  claim result
    == (if @is_changed() {
      spaced(spaced(@before, typed), kept)
    } else {
      @before + @original + @after
    })

  claim @before.is_prefix_of(result)
    and kept.size <= result.size
    and result[result.size - kept.size..] == kept

  // No word on either side is lost, changed or joined to one of the draft's.
  claim if @is_changed() {
    wording.of(result) == wording.of(@before) + wording.of(typed) + wording.of(@after)
  }

  if not @is_changed() { return @original_chapter() }

  // A sentence that's deleted takes the space after it along.
  rest = if @draft.is_empty() and @after.first() == ' ' { @after[1..] } else { @after[..] }
  prove wording.of(rest) == wording.of(@after) by {
    if rest.size < @after.size {
      wording.round_a_space([], ' ', rest)
      prove [' '] + rest == @after
    }
  }

  joined(joined(@before, @draft.char_list()), rest)
}

spec fn spaced(left: [Char], right: [Char]) -> List<Char> {
  if wording.are_apart(left, right) { left + right } else { left + [' '] + right }
}

// Sentences needn't have a space between them, as in "And then…Nothing." The writer can't see that
// in the editor, so one is put in if a word would otherwise run into its neighbor's.
fn joined(take left: List<Char>, right: [Char]) -> List<Char> {
  claim result == spaced(old left, right)
  claim wording.of(result) == wording.of(old left) + wording.of(right)

  proof wording.round_a_space(left, ' ', right)
  prove if wording.are_apart(left, right) {
    wording.of(left + right) == wording.of(left) + wording.of(right)
  } by {
    wording.side_by_side(left, right)
  }

  if words.would_fuse(left, right) { left.push(' ') }
  left.extend(right)
  left
}

// The chapter to grow meanwhile. A half-typed sentence has no full stop, and would swallow the next
// one, so this holds them apart. Every character stays where it is in `chapter`.
pub fn Rewrite.preview(self) -> List<Char> {
  spec saved = @chapter()
  claim result.size == saved.size
  claim wording.of(result) == wording.of(saved)

  // Only a space is swapped, so the paragraphs and all the punctuation are the chapter's too.
  claim every at, c in saved {
    result[at] == c or (words.is_space(c) and c != '\n' and result[at] == endings.sentence_break)
  }

  var chars = @chapter()
  end = @place().to
  is_spaced = chars.get(end) is some(next) and words.is_space(next) and next != '\n'
  if @is_changed() and not @draft.is_blank() and is_spaced {
    proof wording.swap_space(chars, end, endings.sentence_break)
    chars[end] = endings.sentence_break
  }

  chars
}

fn Rewrite.place(self) -> Span {
  draft = @draft.char_list()
  from = @before.size + (if @is_changed() and words.would_fuse(@before, draft) { 1 } else { 0 })
  Span { from, to: from + draft.size }
}

// The segments that the draft has grown into. It may have become several sentences, or none.
pub fn Rewrite.segments(self, cave: Cave) -> Span {
  place = @place()
  from = cave.segments.count(segment => segment.place.to <= place.from)
  Span { from, to: from + cave.segments[from..].count(segment => segment.place.from < place.to) }
}

// Whether the draft is going to be one sentence with the next. `cave` is grown from the preview,
// which holds the two apart, so their paragraph is read again as it's saved.
pub fn Rewrite.runs_on(self, cave: Cave, listed: Abbreviations) -> Bool {
  grown = @segments(cave)
  if grown.size() == 0 { return false }
  line = cave.strands[cave.segments[grown.to - 1].strand].place
  end = @place().to - line.from
  sentences.read(@chapter()[line.from..line.to], listed)
    .any(sentence => sentence.span.from < end and sentence.words.any(word => word.span.from >= end))
}

// What grows while the writer types has the words of the text that's saved and copied back.
pub proof fn grows_what_is_copied(rewrite: Rewrite, listed: Abbreviations) {
  spec copied = Text.from_chars(rewrite.chapter()).char_list()
  claim cave.grow(rewrite.preview(), listed).wording() == cave.grow(copied, listed).wording()

  prove copied == rewrite.chapter()
}

// Whatever is typed in place of one segment, every other sentence is still there to the letter, and
// the chapter's words are as they were but for that sentence's.
pub proof fn changes_only_its_sentence(
  chars: [Char],
  listed: Abbreviations,
  index: Size,
  rewrite: Rewrite,
) {
  require index < cave.grow(chars, listed).segments.size
  require rewrite.is_of(chars, cave.grow(chars, listed).segments[index].place)

  spec (segments, chapter) = (cave.grow(chars, listed).segments, rewrite.chapter())
  spec (earlier, later) = (wording.of(rewrite.before), wording.of(rewrite.after))
  claim every other in 0..index { stands_in(chapter, segments[other], 0) }
  claim every other in index + 1..segments.size {
    stands_in(chapter, segments[other], chapter.size - chars.size)
  }

  claim wording.of(chars)
    == earlier + wording.of(wording.chars_of(segments[index].sentence.text)) + later
  claim wording.of(chapter) == earlier + wording.of(rewrite.draft.char_list()) + later

  spec place = segments[index].place

  // Places come in order, so every other sentence is wholly in `before` or in `after`.
  prove every other in 0..index { segments[other].place.to <= place.from } by {
    in_order(segments, other, index)
  }

  // This is the half for `after`.
  prove every other in index + 1..segments.size { place.to <= segments[other].place.from } by {
    in_order(segments, index, other)
  }

  prove cave.is_in_place(segments[index], chars)
  wording.cut_out(chars, place.from, place.to)
}

// The segment's text is in the chapter, this much further on than it was.
spec fn stands_in(chapter: [Char], segment: Segment, shift: Int) -> Bool {
  (from, to) = (segment.place.from + shift, segment.place.to + shift)
  0 <= from and to <= chapter.size and chapter[from..to] == wording.chars_of(segment.sentence.text)
}

proof fn in_order(segments: [Segment], first: Int, second: Int) {
  require every i in 1..segments.size { segments[i - 1].place.to <= segments[i].place.from }
  require 0 <= first < second < segments.size
  claim segments[first].place.to <= segments[second].place.from

  if first + 1 < second { in_order(segments, first, second - 1) }
}
