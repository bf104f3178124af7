// One sentence being rewritten, with the rest of the chapter held still round it.
import ./cave { Cave }
import ./spans { Span }

pub type Rewrite {
  before: List<Char>,
  original: List<Char>,
  after: List<Char>,
  pub readonly draft: Text,
}

pub fn Rewrite.new(chars: [Char], place: Span) -> Rewrite {
  require place.to <= chars.size
  claim result.original_chapter() == chars

  original = chars[place.from..place.to]
  Rewrite {
    before: chars[..place.from],
    original,
    after: chars[place.to..],
    draft: Text.from_chars(original),
  }
}

pub fn Rewrite.set_draft(edit self, draft: Str) {
  claim @original_chapter() == old @original_chapter()

  @draft = draft
}

pub fn Rewrite.revert(edit self) { @draft = Text.from_chars(@original) }

pub fn Rewrite.is_changed(self) -> Bool { @draft.char_list() != @original }

pub fn Rewrite.original_chapter(self) -> List<Char> { @before + @original + @after }

pub fn Rewrite.chapter(self) -> List<Char> {
  // A sentence that's deleted takes the space after it along.
  if @draft.is_empty() and @after.first() == ' ' { return @before + @after[1..] }
  @before + @draft.char_list() + @after
}

fn Rewrite.place(self) -> Span {
  Span { from: @before.size, to: @before.size + @draft.char_count() }
}

// The segments that the draft has grown into. It may have become several sentences, or none.
pub fn Rewrite.segments(self, cave: Cave) -> Span {
  place = @place()
  from = cave.segments.count(segment => segment.place.to <= place.from)
  Span { from, to: from + cave.segments[from..].count(segment => segment.place.from < place.to) }
}

// Whether the draft's last sentence has swallowed the one after it, for want of an ending.
pub fn Rewrite.runs_on(self, cave: Cave) -> Bool {
  grown = @segments(cave)
  grown.size() > 0 and cave.segments[grown.to - 1].place.to > @place().to
}
