// Finds the gathered spans that the input can't settle.

part of tagging

// Returns the positions of the doubtful spans. The spans don't overlap, so each word and piece is
// only searched for on behalf of one.
fn list_doubtful<L: Owned>(spans: [Span<L>], words: [Extent], pieces: [Extent]) -> List<Int>
    fails OutOfOrder {
  require spans.all(span => 0 <= span.start < span.end <= words.size)
  claim succeeds == (is_division(words) and is_division(pieces))
  claim if succeeds { result.all(k => 0 <= k < spans.size) }
  claim if succeeds { result == doubtful_of(spans, words, pieces) }

  // A piece casts doubt whether or not it counts.
  owned = align(words, pieces, :all)
  word_division = Division(words, :source)
  piece_division = Division(pieces, :target)

  var doubtful = List<Int>()
  for k, span in spans {
    if spills(span.start, span.end, owned, word_division, pieces)
        or has_gap(span.start, span.end, words, piece_division) {
      doubtful.push(k)
    }
  }

  doubtful
}

// Whether a piece of the words from `start` up to `end` covers some of another word. It's inline,
// since a `require` on every piece would be tested for each span in a test's build.
inline fn spills(
  start: Int,
  end: Int,
  owned: [Counted],
  word_division: Division,
  pieces: [Extent],
) -> Bool {
  claim if are_counted(owned, owners_of(word_division.items, pieces, :all)) {
    result == leaves_out_a_word(start, end, word_division.items, pieces)
  }

  for k in count_before(start, owned)..count_before(end, owned) {
    covered = overlapping(pieces[owned[k].at], word_division) else continue
    if covered.start < start or covered.end > end { return true }
  }

  false
}

// Whether one of the words from `start` up to `end` has material that no piece touches.
fn has_gap(start: Int, end: Int, words: [Extent], piece_division: Division) -> Bool {
  require 0 <= start <= end <= words.size
  claim result == takes_in_a_gap(start, end, words, piece_division.items)

  words[start..end].any(word => word.start < word.end and overlapping(word, piece_division) is none)
}
