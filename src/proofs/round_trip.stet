// Why spans that are spread come back when they're gathered.

part of tagging

spec fn is_ascending(holders: [Int]) -> Bool {
  every k in 0..holders.size {
    every j in 0..k { holders[j] <= holders[k] }
  }
}

// The position among the counted pieces of the word's first, or of the next word's if it has none.
spec fn block_start(word: Int, holders: [Int]) -> Int {
  opaque

  claim 0 <= result <= holders.size
  claim if is_ascending(holders) {
    every k in 0..holders.size { (k < result) == (holders[k] < word) }
  }

  holders.find_where(holder => holder >= word) else holders.size
}

spec fn block_of<L: Owned>(word: Int, tags: [Tag<L>], holders: [Int]) -> [Tag<L>] {
  require is_ascending(holders), tags.size == holders.size

  tags[block_start(word, holders)..block_start(word + 1, holders)]
}

// Whether the tag has the label of both the others, the start of the first and the end of the last.
spec fn sums_up<L: Equal + Owned>(tag: Tag<L>, first: Tag<L>, last: Tag<L>) -> Bool {
  choice_of(tag) == choice_of(first)
    and choice_of(tag) == choice_of(last)
    and (tag is :marked(:begin | :single, _)) == (first is :marked(:begin | :single, _))
    and (tag is :marked(:end | :single, _)) == (last is :marked(:end | :single, _))
}

proof fn unanimous_votes_are_summed_up<L: Equal + Owned>(votes: [Tag<L>]) {
  require votes.size > 0, is_unanimous(votes)
  claim sums_up(elected(votes), votes[0], votes[votes.size - 1])
}

// A word's pieces are all outside, or all in one run.
proof fn spread_votes_are_unanimous<L: Equal + Owned>(
  word: Int,
  spans: [Span<L>],
  tags: [Tag<L>],
  holders: [Int],
) {
  require is_ascending(holders), covers_words(spans, tags, holders)
  claim is_unanimous(block_of(word, tags, holders))
}

// Whether the words' tags sum up blocks of the pieces' tags, which follow one another with no gap.
spec fn sum_up_blocks<L: Equal + Owned>(
  voted: [Tag<L>],
  tags: [Tag<L>],
  seen: [Int],
  holders: [Int],
) -> Bool {
  voted.size == seen.size
    and every k in 0..seen.size { sums_up_block(k, voted, tags, seen, holders) }
}

spec fn sums_up_block<L: Equal + Owned>(
  k: Int,
  voted: [Tag<L>],
  tags: [Tag<L>],
  seen: [Int],
  holders: [Int],
) -> Bool {
  require 0 <= k < seen.size, voted.size == seen.size

  low = block_start(seen[k], holders)
  high = block_start(seen[k] + 1, holders)
  0 <= low < high <= tags.size
    and low == (if k == 0 { 0 } else { block_start(seen[k - 1] + 1, holders) })
    and (k + 1 < seen.size or high == tags.size)
    and sums_up(voted[k], tags[low], tags[high - 1])
}

// The words' tags are possible too, and mark the spans that the pieces' tags do.
proof fn word_tags_mark_the_same_spans<L: Equal + Owned>(
  voted: [Tag<L>],
  tags: [Tag<L>],
  spans: [Span<L>],
  seen: [Int],
  holders: [Int],
  convention: Convention,
) {
  require is_ascending(holders), sum_up_blocks(voted, tags, seen, holders)
  require covers_words(spans, tags, holders), all_possible(tags, convention)
  claim covers_words(spans, voted, seen)
  claim all_possible(voted, convention)

  // Between two words, their tags meet just as their pieces' tags do.
  prove every k in 0..seen.size {
    continues(voted, k) == continues(tags, block_start(seen[k], holders))
  }

  prove every k in 0..seen.size { is_possible(voted, k, convention) }
}

spec fn are_same_words(seen: [Int], holders: [Int]) -> Bool {
  (every word in seen { holders.has(word) }) and every word in holders { seen.has(word) }
}

proof fn blocks_leave_no_gap(k: Int, seen: [Int], holders: [Int], size: Int) {
  require is_ascending(holders),
    are_rising(seen, size),
    are_same_words(seen, holders),
    0 <= k < seen.size

  spec low = block_start(seen[k], holders)
  spec high = block_start(seen[k] + 1, holders)
  claim low < high
  claim low == if k == 0 { 0 } else { block_start(seen[k - 1] + 1, holders) }
  claim k + 1 < seen.size or high == holders.size
}

// Whether these are what's kept of the spans, and nothing else.
internal spec fn are_kept<L: Equal + Owned>(
  back: [Span<L>],
  spans: [Span<L>],
  holders: [Int],
) -> Bool {
  (every kept in back {
    any span in spans { is_kept(kept, span, holders) }
  })
    and every span in spans {
      is_kept(none, span, holders) or any kept in back { is_kept(kept, span, holders) }
    }
}

// A run that has one of a span's words has all of its seen words, and no others.
proof fn run_is_what_is_kept<L: Equal + Owned>(
  kept: Span<L>,
  run: Span<L>,
  at: Int,
  span: Span<L>,
  spans: [Span<L>],
  voted: [Tag<L>],
  seen: [Int],
  size: Int,
) {
  require are_rising(seen, size), covers_words(spans, voted, seen), spans.has(span)
  require can_express(spans, :bio)  // They don't overlap.
  require 0 <= run.start <= at < run.end <= seen.size,
    is_run(run, voted),
    span.start <= seen[at] < span.end
  require kept.start == seen[run.start], kept.end == seen[run.end - 1] + 1, kept.label == run.label
  claim is_kept(kept, span, seen)

  prove every k in 1..seen.size {
    if continues(voted, k) {
      (span.start <= seen[k - 1] < span.end) == (span.start <= seen[k] < span.end)
    }
  }

  prove every k in at..run.end { span.start <= seen[k] < span.end }
}

internal proof fn runs_are_what_is_kept<L: Equal + Owned>(
  back: [Span<L>],
  runs: [Span<L>],
  spans: [Span<L>],
  voted: [Tag<L>],
  seen: [Int],
  size: Int,
) {
  require are_rising(seen, size), covers_words(spans, voted, seen)
  require can_express(spans, :bio), are_runs(runs, voted), are_over_words(back, runs, seen)
  claim are_kept(back, spans, seen)

  prove every k in 0..runs.size {
    any span in spans { is_kept(back[k], span, seen) }
  } by {
    if spans.first_where(span => span.start <= seen[runs[k].start] < span.end) is some(span) {
      run_is_what_is_kept(back[k], runs[k], runs[k].start, span, spans, voted, seen, size)
    }
  }
}

// What the words' pieces vote for, if they have the tags that spreading gave them.
internal proof fn spread_tags_are_elected<L: Equal + Owned>(
  spans: [Span<L>],
  spread_tags: [Tag<L>?],
  tags: [Tag<L>],
  counted: [AlignedPiece],
  owners: [Int?],
  size: Int,
  convention: Convention,
) {
  spec holders = present(owners)
  spec seen = seen_of(size, holders)
  spec voted = seen.map(word => elected(votes_for(word, tags, owners)))

  require are_counted(counted, owners),
    holders_of(counted) == holders,
    every piece in counted { piece.word < size }
  require tags.size == owners.size, spread_tags.size == owners.size
  require every at in 0..tags.size {
    spread_tags[at] == if owners[at] is none { none } else { some(tags[at]) }
  }

  require covers_words(spans, present(spread_tags), holders),
    all_possible(present(spread_tags), convention)

  claim every word in seen { is_unanimous(votes_for(word, tags, owners)) }
  claim covers_words(spans, voted, seen) and all_possible(voted, convention)
  claim are_rising(seen, size) and are_same_words(seen, holders)

  unmasked = present(spread_tags)
  present_items_are_counted(spread_tags, counted)
  seen_words_are_the_holders(size, holders)
  prove every k in 0..counted.size { unmasked[k] == tags[counted[k].at] }
  prove every word in seen {
    votes_for(word, tags, owners) == block_of(word, unmasked, holders)
      and is_unanimous(votes_for(word, tags, owners))
  } by {
    votes_stand_together(
      block_start(word, holders),
      block_start(word + 1, holders),
      word,
      tags,
      counted,
      owners,
    )
    spread_votes_are_unanimous(word, spans, unmasked, holders)
  }

  prove every k in 0..seen.size { sums_up_block(k, voted, unmasked, seen, holders) } by {
    blocks_leave_no_gap(k, seen, holders, size)
    unanimous_votes_are_summed_up(block_of(seen[k], unmasked, holders))
  }

  word_tags_mark_the_same_spans(voted, unmasked, spans, seen, holders, convention)
}

proof fn seen_words_are_the_holders(size: Int, holders: [Int]) {
  require every word in holders { 0 <= word < size }
  claim are_rising(seen_of(size, holders), size) and are_same_words(seen_of(size, holders), holders)

  prove every word in holders { range_list(0, size)[word] == word }
}

// The spans that come back are the ones that were given, or what their trims say is kept.
internal proof fn kept_spans_are_as_listed<L: Equal + Owned>(
  back: [Span<L>],
  spans: [Span<L>],
  trims: [Trim<L>],
  seen: [Int],
  holders: [Int],
) {
  require are_same_words(seen, holders),
    are_kept(back, spans, seen),
    lists_trims(trims, spans, holders)
  claim are_as_listed(back, spans, trims)

  prove every index in 0..spans.size {
    is_kept(as_listed(index, spans, trims), spans[index], holders)
  }

  prove every index in 0..spans.size { is_kept(as_listed(index, spans, trims), spans[index], seen) }
}
