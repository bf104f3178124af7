// A whole chapter as a cave, with a strand for each paragraph and a segment for each sentence.
import ./abbreviations { Abbreviations }
import ./endings
import ./runs { Rhythm }
import ./sentences { Sentence }
import ./shape { Step }
import ./spans { Span }

// `place` is where the sentence is among the chapter's characters.
pub data Segment { strand: Size, place: Span, sentence: Sentence, steps: List<Step> }

// `place` is where the paragraph is among the characters, and `segments` among the cave's segments.
pub data Strand { place: Span, segments: Span }

pub data Cave { strands: List<Strand> = [], segments: List<Segment> = [] }

// Each line is a paragraph. One that has no words, such as "* * *", grows no strand.
fn lines_of(chars: [Char]) -> List<Span> { spans.cut_after(chars.map(c => c == '\n')) }

pub fn grow(chars: [Char], listed: Abbreviations) -> Cave {
  // The segments have all the words of all the lines, once each and in order.
  claim result.segments.flat_map(segment => segment.sentence.words)
    == lines_of(chars).flat_map(line => endings.read_words(chars[line.from..line.to], listed))

  // A segment is as long as its sentence, and has that sentence's own shape.
  claim every segment in result.segments {
    segment.steps.size == segment.sentence.words.size
      and segment.steps == shape.grow(segment.sentence)
  }

  // Each segment hangs in just one strand, and each strand is one of the lines.
  claim spans.tiles(result.strands.map(strand => strand.segments), result.segments.size)
  claim every strand in result.strands { lines_of(chars).has(strand.place) }
  claim every strand in result.strands { is_grown_from(result.segments, strand, chars, listed) }

  var cave = Cave {}
  lines = lines_of(chars)
  for at, line in lines {
    invariant cave.segments.flat_map(segment => segment.sentence.words)
      == lines[..at].flat_map(done => endings.read_words(chars[done.from..done.to], listed))

    found = sentences.read(chars[line.from..line.to], listed)
    if found.is_empty() { continue }
    first = cave.segments.size
    strand = cave.strands.size
    cave.segments.append(segments_from(found, strand, line.from))
    cave.strands.push(Strand {
      place: line,
      segments: Span { from: first, to: cave.segments.size },
    })
  }

  cave
}

fn segments_from(found: [Sentence], strand: Size, offset: Size) -> List<Segment> {
  claim result.map(it => it.sentence) == found
  claim result.flat_map(it => it.sentence.words) == found.flat_map(it => it.words)

  var segments = List<Segment>()
  for at, sentence in found {
    invariant segments.flat_map(it => it.sentence.words) == found[..at].flat_map(it => it.words)

    place = Span { from: offset + sentence.span.from, to: offset + sentence.span.to }
    segments.push(Segment { strand, place, sentence, steps: shape.grow(sentence) })
  }

  segments
}

// The strand's segments are the sentences of its own paragraph, read with nothing round it.
spec fn is_grown_from(
  segments: [Segment],
  strand: Strand,
  chars: [Char],
  listed: Abbreviations,
) -> Bool {
  strand.place.to <= chars.size
    and strand.segments.to <= segments.size
    and segments[strand.segments.from..strand.segments.to].map(segment => segment.sentence)
      == sentences.read(chars[strand.place.from..strand.place.to], listed)
}

pub fn Segment.length(self) -> Size { @steps.size }

pub fn Cave.segments_of(self, strand: Strand) -> [Segment] {
  @segments[strand.segments.from..strand.segments.to]
}

// Whether a segment is the one by which its strand hangs from the ceiling.
pub fn Cave.is_root(self, segment: Size) -> Bool {
  @strands[@segments[segment].strand].segments.from == segment
}

pub fn Cave.word_count(self) -> Int { @segments.sum(segment => Int(segment.length())) }

pub fn Cave.rhythms(self) -> List<Rhythm> {
  claim result.size == @segments.size
  claim every i, rhythm in result {
    rhythm.length == @segments[i].steps.size and rhythm.pattern == @segments[i].sentence.pattern()
  }

  @segments.map(segment => Rhythm { length: segment.length(), pattern: segment.sentence.pattern() })
}

// The same paragraph grows the same shape, wherever it stands in whichever chapter.
pub proof fn same_paragraph_same_shape(
  one: [Char],
  other: [Char],
  listed: Abbreviations,
  i: Size,
  j: Size,
) {
  require i < grow(one, listed).strands.size and j < grow(other, listed).strands.size

  spec (a, b) = (grow(one, listed), grow(other, listed))
  spec (here, there) = (a.strands[i], b.strands[j])
  claim if one[here.place.from..here.place.to] == other[there.place.from..there.place.to] {
    a.segments_of(here).map(it => it.steps) == b.segments_of(there).map(it => it.steps)
  }
}
