// One sentence being rewritten, with the rest of the chapter held still round it.
import ./cave { Cave }
import ./endings
import ./spans { Span }
import ./words

pub type Rewrite {
  before: List<Char>,
  original: List<Char>,
  after: List<Char>,
  pub readonly draft: Text,
}

pub fn Rewrite.new(chars: [Char], place: Span) -> Rewrite {
  require place.to <= chars.size
  claim result.original_chapter() == chars

  original = chars[place.from..place.to]
  Rewrite {
    before: chars[..place.from],
    original,
    after: chars[place.to..],
    draft: Text.from_chars(original),
  }
}

pub fn Rewrite.set_draft(edit self, draft: Str) {
  claim @original_chapter() == old @original_chapter()

  @draft = draft
}

pub fn Rewrite.revert(edit self) { @draft = Text.from_chars(@original) }

pub fn Rewrite.is_changed(self) -> Bool { @draft.char_list() != @original }

pub fn Rewrite.original_chapter(self) -> List<Char> { @before + @original + @after }

pub fn Rewrite.chapter(self) -> List<Char> {
  if not @is_changed() { return @original_chapter() }

  // A sentence that's deleted takes the space after it along.
  rest = if @draft.is_empty() and @after.first() == ' ' { @after[1..] } else { @after[..] }
  joined(joined(@before, @draft.char_list()), rest)
}

// Sentences needn't have a space between them, as in "And then…Nothing." The writer can't see that
// in the editor, so one is put in if a word would otherwise run into its neighbor's.
fn joined(take left: List<Char>, right: [Char]) -> List<Char> {
  if words.would_fuse(left, right) { left.push(' ') }
  left.extend(right)
  left
}

// The chapter to grow meanwhile. A half-typed sentence has no full stop, and would swallow the next
// one, so this holds them apart. Every character stays where it is in `chapter`.
pub fn Rewrite.preview(self) -> List<Char> {
  claim result.size == @chapter().size

  var chars = @chapter()
  end = @place().to
  is_spaced = chars.get(end) is some(next) and words.is_space(next) and next != '\n'
  if @is_changed() and not @draft.is_blank() and is_spaced { chars[end] = endings.sentence_break }

  chars
}

fn Rewrite.place(self) -> Span {
  draft = @draft.char_list()
  from = @before.size + (if @is_changed() and words.would_fuse(@before, draft) { 1 } else { 0 })
  Span { from, to: from + draft.size }
}

// The segments that the draft has grown into. It may have become several sentences, or none.
pub fn Rewrite.segments(self, cave: Cave) -> Span {
  place = @place()
  from = cave.segments.count(segment => segment.place.to <= place.from)
  Span { from, to: from + cave.segments[from..].count(segment => segment.place.from < place.to) }
}

// Whether the draft has no ending, so that it's going to be one sentence with the next.
pub fn Rewrite.runs_on(self, cave: Cave) -> Bool {
  grown = @segments(cave)
  if grown.size() == 0 { return false }
  last = cave.segments[grown.to - 1]
  if last.place.to > @place().to { return true }
  cave.segments.get(grown.to)?.strand == last.strand
    and last.sentence.words.last()?.mark is not some(:stop | :question | :exclamation | :ellipsis)
}
