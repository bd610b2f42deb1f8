// Why the votes that `gather` counts for a word are those of its pieces.

part of tagging

proof fn votes_stand_together<L: Equal + Owned>(
  low: Int,
  high: Int,
  word: Int,
  tags: [Tag<L>],
  counted: [AlignedPiece],
  owners: [Int?],
) {
  require are_counted(counted, owners), tags.size == owners.size, is_block(low, high, word, counted)
  claim votes_for(word, tags, owners).size == high - low
  claim every k in low..high {
    identical(votes_for(word, tags, owners)[k - low], tags[counted[k].at])
  }

  positions =
    range_list(0, tags.size).filter(at => owners.get(at) is some(some(owner)) and owner == word)
  prove every k in low..high { positions.has(counted[k].at) } by {
    prove range_list(0, tags.size)[counted[k].at] == counted[k].at
  }

  same_members_sorted(positions, counted[low..high].map(piece => Int(piece.at)), (a, b) => a < b)
}

spec fn are_rising(seen: [Int], size: Int) -> Bool {
  (every word in seen { 0 <= word < size }) and every k in 0..seen.size {
    every j in 0..k { seen[j] < seen[k] }
  }
}

// Whether these are the runs, moved from the seen words to all the words.
spec fn are_over_words<L: Equal + Owned>(spans: [Span<L>], runs: [Span<L>], seen: [Int]) -> Bool {
  spans.size == runs.size and every k, run in runs {
    0 <= run.start < run.end <= seen.size
      and spans[k].start == seen[run.start]
      and spans[k].end == seen[run.end - 1] + 1
      and spans[k].label == run.label
  }
}

// Spans only touch among all the words if they did among the seen ones.
proof fn gathered_spans_can_be_encoded<L: Equal + Owned>(
  spans: [Span<L>],
  runs: [Span<L>],
  tags: [Tag<L>],
  seen: [Int],
  size: Int,
  convention: Convention,
) {
  require are_rising(seen, size), tags.size == seen.size, are_over_words(spans, runs, seen)
  require are_runs(runs, tags), all_possible(tags, convention)
  claim is_layout(spans, size) and can_express(spans, convention)
}
