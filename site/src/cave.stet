// A whole chapter as a cave, with a strand for each paragraph and a segment for each sentence.
import ./abbreviations { Abbreviations }
import ./endings
import ./runs { Rhythm }
import ./sentences { Sentence }
import ./shape { Step }
import ./spans { Span }
import ./wording
import ./words

// `place` is where the sentence is among the chapter's characters.
pub data Segment { strand: Size, place: Span, sentence: Sentence, steps: List<Step> }

// `place` is where the paragraph is among the characters, and `segments` among the cave's segments.
pub data Strand { place: Span, segments: Span }

pub data Cave { strands: List<Strand> = [], segments: List<Segment> = [] }

// Each line is a paragraph. One that has no words, such as "* * *", grows no strand. The line break
// is left out, so that a paragraph is read the same whether or not it's the last.
fn lines_of(chars: [Char]) -> List<Span> {
  claim every line in result { is_line(chars, line) }
  claim every i in 1..result.size { result[i - 1].to < result[i].from }
  claim result.flat_map(line => wording.of(chars[line.from..line.to])) == wording.of(chars)

  parts = spans.cut_after(chars.map(c => c == '\n'))
  var lines = List<Span>()
  for at, part in parts {
    spec done = if at == 0 { 0 } else { parts[at - 1].to }

    invariant at == 0 or lines[at - 1].to < done or done == chars.size
    invariant lines.flat_map(line => wording.of(chars[line.from..line.to]))
      == wording.of(chars[..done])

    line = if chars[part.to - 1] == '\n' { Span { ..part, to: part.to - 1 } } else { part }
    proof add_line(chars, line, part.to)
    lines.push(line)
  }

  lines
}

pub spec fn is_line(chars: [Char], line: Span) -> Bool {
  line.to <= chars.size
    and (line.from == 0 or chars[line.from - 1] == '\n')
    and (line.to == chars.size or chars[line.to] == '\n')
    and every at in line.from..line.to { chars[at] != '\n' }
}

proof fn add_line(chars: [Char], line: Span, end: Int) {
  require is_line(chars, line) and line.to <= end <= min(line.to + 1, chars.size)
  claim wording.of(chars[..end])
    == wording.of(chars[..line.from]) + wording.of(chars[line.from..line.to])

  wording.side_by_side(chars[..line.from], chars[line.from..line.to])
  if end > line.to { wording.round_a_space(chars[..line.to], '\n', []) }
}

// The words of all the segments, in order.
pub spec fn Cave.wording(self) -> List<List<Char>> {
  @segments.flat_map(segment => segment.sentence.words).map(word => word.spelling())
}

pub fn grow(chars: [Char], listed: Abbreviations) -> Cave {
  // The segments have all the words of all the lines, once each and in order.
  claim result.segments.flat_map(segment => segment.sentence.words)
    == lines_of(chars).flat_map(line => endings.read_words(chars[line.from..line.to], listed))

  // Those are the words of the chapter as a whole, so none is lost or cut where a line ends.
  claim result.wording() == wording.of(chars)

  // A segment is as long as its sentence, and has that sentence's own shape.
  claim every segment in result.segments {
    segment.steps.size == segment.sentence.words.size
      and segment.steps == shape.grow(segment.sentence)
  }

  // Each segment hangs in just one strand, and each strand is one of the lines.
  claim spans.tiles(result.strands.map(strand => strand.segments), result.segments.size)
  claim every strand in result.strands { lines_of(chars).has(strand.place) }
  claim every strand in result.strands { is_grown_from(result.segments, strand, chars, listed) }

  // A segment's place has just its own sentence. It's in its strand's paragraph, and shares no
  // character with another's.
  claim every segment in result.segments { is_in_place(segment, chars) }
  claim every i, segment in result.segments { hangs_in(result.strands, segment, i) }
  claim every i in 1..result.segments.size {
    result.segments[i - 1].place.to <= result.segments[i].place.from
  }

  var cave = Cave {}
  lines = lines_of(chars)
  for at, line in lines {
    invariant cave.segments.flat_map(segment => segment.sentence.words)
      == lines[..at].flat_map(done => endings.read_words(chars[done.from..done.to], listed))

    invariant every i, segment in cave.segments { hangs_in(cave.strands, segment, i) }
    invariant every segment in cave.segments { is_in_place(segment, chars) }
    invariant every segment in cave.segments {
      segment.steps.size == segment.sentence.words.size
        and segment.steps == shape.grow(segment.sentence)
    }

    invariant cave.wording() == lines[..at].flat_map(done => wording.of(chars[done.from..done.to]))
    invariant cave.segments.size == 0
      or (at > 0 and cave.segments[cave.segments.size - 1].place.to <= lines[at - 1].to)

    found = sentences.read(chars[line.from..line.to], listed)
    if found.is_empty() { continue }
    first = cave.segments.size
    strand = cave.strands.size
    grown = segments_from(found, strand, line.from)
    prove every segment in grown { is_in_place(segment, chars) } by { placed(segment, chars, line) }
    prove grown.flat_map(segment => segment.sentence.words).map(word => word.spelling())
      == wording.of(chars[line.from..line.to])
    spec earlier = cave.wording()
    cave.segments.append(grown)
    prove cave.wording() == earlier + wording.of(chars[line.from..line.to])
    cave.strands.push(Strand {
      place: line,
      segments: Span { from: first, to: cave.segments.size },
    })
  }

  cave
}

fn segments_from(found: [Sentence], strand: Size, offset: Size) -> List<Segment> {
  claim result.map(it => it.sentence) == found
  claim result.flat_map(it => it.sentence.words) == found.flat_map(it => it.words)
  claim every segment in result {
    segment.strand == strand
      and segment.place.from == offset + segment.sentence.span.from
      and segment.place.to == offset + segment.sentence.span.to
      and segment.steps.size == segment.sentence.words.size
      and segment.steps == shape.grow(segment.sentence)
  }

  var segments = List<Segment>()
  for sentence in found {
    place = Span { from: offset + sentence.span.from, to: offset + sentence.span.to }
    segments.push(Segment { strand, place, sentence, steps: shape.grow(sentence) })
  }

  segments
}

// What's at the segment's place is its sentence's text, and no word reaches over either end of it.
pub spec fn is_in_place(segment: Segment, chars: [Char]) -> Bool {
  place = segment.place
  place.from < place.to <= chars.size
    and chars[place.from..place.to] == wording.chars_of(segment.sentence.text)
    and not words.is_space(chars[place.from])
    and wording.is_seam(chars, place.from)
    and wording.is_seam(chars, place.to)
}

spec fn hangs_in(strands: [Strand], segment: Segment, index: Int) -> Bool {
  if segment.strand >= strands.size { return false }
  strand = strands[segment.strand]
  strand.segments.from <= index < strand.segments.to
    and strand.place.from <= segment.place.from
    and segment.place.to <= strand.place.to
}

proof fn placed(segment: Segment, chars: [Char], line: Span) {
  require is_line(chars, line) and sentences.is_placed(segment.sentence, chars[line.from..line.to])
  require segment.place.from == line.from + segment.sentence.span.from
  require segment.place.to == line.from + segment.sentence.span.to
  claim is_in_place(segment, chars)
}

// The strand's segments are the sentences of its own paragraph, read with nothing round it.
spec fn is_grown_from(
  segments: [Segment],
  strand: Strand,
  chars: [Char],
  listed: Abbreviations,
) -> Bool {
  strand.place.to <= chars.size
    and strand.segments.to <= segments.size
    and segments[strand.segments.from..strand.segments.to].map(segment => segment.sentence)
      == sentences.read(chars[strand.place.from..strand.place.to], listed)
}

pub fn Segment.length(self) -> Size { @steps.size }

pub fn Cave.segments_of(self, strand: Strand) -> [Segment] {
  @segments[strand.segments.from..strand.segments.to]
}

// Whether a segment is the one by which its strand hangs from the ceiling.
pub fn Cave.is_root(self, segment: Size) -> Bool {
  @strands[@segments[segment].strand].segments.from == segment
}

pub fn Cave.word_count(self) -> Int { @segments.sum(segment => Int(segment.length())) }

pub fn Cave.rhythms(self) -> List<Rhythm> {
  claim result.size == @segments.size
  claim every i, rhythm in result {
    rhythm.length == @segments[i].steps.size
      and rhythm.pattern == @segments[i].sentence.pattern()
      and not rhythm.is_skipped
  }

  @segments.map(segment => Rhythm { length: segment.length(), pattern: segment.sentence.pattern() })
}

// The same paragraph grows the same shape, wherever it stands in whichever chapter.
pub proof fn same_paragraph_same_shape(
  one: [Char],
  other: [Char],
  listed: Abbreviations,
  i: Size,
  j: Size,
) {
  require i < grow(one, listed).strands.size and j < grow(other, listed).strands.size

  spec (a, b) = (grow(one, listed), grow(other, listed))
  spec (here, there) = (a.strands[i], b.strands[j])
  claim if one[here.place.from..here.place.to] == other[there.place.from..there.place.to] {
    a.segments_of(here).map(it => it.steps) == b.segments_of(there).map(it => it.steps)
  }
}
