// Finds the gathered spans that the input can't settle.

part of tagging

// Returns the positions of the doubtful spans. The spans don't overlap, so each word and piece is
// only searched for on behalf of one.
fn list_doubtful<L: Owned>(spans: [Span<L>], alignment: Alignment) -> List<Int> {
  require spans_in_bounds(spans, alignment.words().size)

  // For importers' releases. See src/bounds.stet.
  claim positions_in_bounds(result, spans.size)

  claim result == doubtful_of(spans, alignment.words(), alignment.pieces())

  var doubtful = List<Int>()
  for k, span in spans {
    if spills(span.start, span.end, alignment) or has_gap(span.start, span.end, alignment) {
      doubtful.push(k)
    }
  }

  doubtful
}

// Whether a piece of the words from `start` up to `end` covers some of another word. A piece casts
// doubt whether or not it counts.
fn spills(start: Int, end: Int, alignment: Alignment) -> Bool {
  claim result == leaves_out_a_word(start, end, alignment.words(), alignment.pieces())

  aligned = alignment.aligned
  for k in count_before(start, aligned)..count_before(end, aligned) {
    covered = overlapping(alignment.pieces()[aligned[k].at], alignment.word_division) else continue
    if covered.start < start or covered.end > end { return true }
  }

  false
}

// Whether one of the words from `start` up to `end` has material that no piece touches.
fn has_gap(start: Int, end: Int, alignment: Alignment) -> Bool {
  require 0 <= start <= end <= alignment.words().size
  claim result == takes_in_a_gap(start, end, alignment.words(), alignment.pieces())

  alignment.words()[start..end]
    .any(word => word.start < word.end and overlapping(word, alignment.piece_division) is none)
}
