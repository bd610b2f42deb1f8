// Laws about several calls. This file is only here for its proofs, and users can't import it.
import ./tagging {
  Convention, Edges, Extent, Letters, Mode, NotATag, Policy, Span, Tag, can_express, carry, decode,
  encode, encode_lossy, gather, is_layout, material_of, parse_tag, rename, rename_by_table, repair,
  spread,
}

// The laws of encoding.

// Spans that are in order and don't overlap come back exactly. Only IO asks anything more of them.
pub proof fn spans_come_back(spans: [Span<Text>], size: Size, convention: Convention) {
  require is_layout(spans, size)
  require convention != :io or can_express(spans, convention)
  claim decode(encode(spans, size, convention), convention) == spans

  tags = encode(spans, size, convention)
  tagging.runs_are_unique(decode(tags, convention), spans, tags)
}

// Whatever `encode` accepts comes back, though perhaps in another order.
pub proof fn nothing_is_lost_silently(spans: [Span<Text>], size: Size, convention: Convention) {
  claim if encode(spans, size, convention) returns tags {
    is_permutation(decode(tags, convention), spans)
  }

  if encode(spans, size, convention) returns tags {
    tagging.runs_are_unique(decode(tags, convention), tagging.left_to_right(spans), tags)
  }
}

// There's one loss for each span fewer that comes back. So a span that's given twice can't be lost
// behind its copy, and no loss is listed twice, or for nothing.
pub proof fn losses_add_up(spans: [Span<Text>], size: Size, convention: Convention) {
  claim if encode_lossy(spans, size, convention) returns encoded {
    decode(encoded.tags, convention).size + encoded.losses.size == spans.size
  }

  if encode_lossy(spans, size, convention) returns encoded {
    turns = tagging.left_to_right(spans)
    tagging.each_turn_counts_once(turns, size, convention)
    tagging.each_start_opens_a_run(
      tagging.tagged_of(turns),
      decode(encoded.tags, convention),
      encoded.tags,
      convention,
    )
  }
}

// The harms of repairing.

// No policy puts an item in a span. Only `:drop` takes one out, and only `:join` relabels one.
pub proof fn repairs_invent_nothing(
  tags: [Tag<Text>],
  convention: Convention,
  policy: Policy,
  at: Int,
) {
  require 0 <= at < tags.size
  claim match (tags[at], repair(tags, convention, policy).tags[at]) {
    (:outside, now) => now == :outside
    (:marked(_, _), :outside) => policy == :drop
    (:marked(_, was), :marked(_, now)) => was == now or policy == :join
  }

  spans = repair(tags, convention, policy).spans
  if spans.first_where(span => span.start <= at < span.end) is some(span) {
    tagging.group_has_one_label(span, tags, convention, policy)
  } else if tagging.group_at(tags, at, convention, policy) is some(group) {
    // The item's group was left out, which only `:drop` allows.
    prove not spans.has(group)
  }
}

// A span whose own tags are all possible keeps its items and its label, whatever is wrong around
// it.
pub proof fn good_spans_keep_their_items(
  tags: [Tag<Text>],
  convention: Convention,
  policy: Policy,
  span: Span<Text>,
) {
  require 0 <= span.start < span.end <= tags.size, tagging.is_run(span, tags)
  require every at in span.start..span.end { tagging.is_possible(tags, at, convention) }
  claim any kept in repair(tags, convention, policy).spans {
    kept.label == span.label and kept.start <= span.start and span.end <= kept.end
  }

  if tagging.group_at(tags, span.start, convention, policy) is some(group) {
    tagging.group_has_one_label(group, tags, convention, policy)
  }
}

// The harms of carrying. Each is about a span or two, and `carry` claims to treat each by itself.

// Every target item that shares material with one of the span's items ends up in the span.
pub proof fn expanding_loses_nothing(
  span: Span<Text>,
  source: [Extent],
  target: [Extent],
  own: Int,
  other: Int,
) {
  require 0 <= span.start <= own < span.end <= source.size, 0 <= other < target.size
  require max(source[own].start, target[other].start) < min(source[own].end, target[other].end)
  claim if carry([span], source, target, :expand) returns carried {
    carried.spans.size == 1 and carried.spans[0].start <= other < carried.spans[0].end
  }
}

// No target item in the span starts before all of the span's old items, or ends after them all.
pub proof fn shrinking_adds_nothing(
  span: Span<Text>,
  source: [Extent],
  target: [Extent],
  other: Int,
) {
  require 0 <= other < target.size, target[other].start < target[other].end
  claim if carry([span], source, target, :shrink) returns carried
      and carried.spans.first() is some(new)
      and new.start <= other < new.end {
    (any item in source[span.start..span.end] {
      item.start < item.end and item.start <= target[other].start
    })
      and any item in source[span.start..span.end] {
        item.start < item.end and item.end >= target[other].end
      }
  }
}

// Unless it's listed, a span arrives with its label and just the extent that it had. A call that
// refuses lists nothing, so it never moves an edge.
pub proof fn no_edge_moves_silently(
  span: Span<Text>,
  source: [Extent],
  target: [Extent],
  edges: Edges,
) {
  claim if carry([span], source, target, edges) returns carried
      and (edges == :refuse or carried.adjustments.is_empty()) {
    carried.spans.size == 1
      and carried.spans[0].label == span.label
      and material_of(carried.spans[0], target) == material_of(span, source)
  }
}

// Only an expansion that's listed gives a span any material of an item that wasn't in it.
pub proof fn neighbors_keep_their_material(
  span: Span<Text>,
  source: [Extent],
  target: [Extent],
  edges: Edges,
  neighbor: Int,
  other: Int,
) {
  require 0 <= neighbor < source.size, not (span.start <= neighbor < span.end)
  require 0 <= other < target.size
  require max(source[neighbor].start, target[other].start)
    < min(source[neighbor].end, target[other].end)

  claim if carry([span], source, target, edges) returns carried
      and carried.spans.first() is some(new)
      and new.start <= other < new.end {
    edges == :expand and not carried.adjustments.is_empty()
  }
}

// Two spans that don't overlap only do so afterward if both were expanded, and both are listed.
pub proof fn no_spans_collide_silently(
  left: Span<Text>,
  right: Span<Text>,
  source: [Extent],
  target: [Extent],
  edges: Edges,
) {
  require left.end <= right.start
  claim if carry([left, right], source, target, edges) returns carried
      and carried.spans.size == 2
      and carried.spans[0].end > carried.spans[1].start {
    edges == :expand and carried.adjustments.size == 2
  }
}

// A span that isn't listed can be carried back, and then has the items that it had, apart from any
// empty ones at its edges.
pub proof fn unlisted_spans_go_back(
  span: Span<Text>,
  source: [Extent],
  target: [Extent],
  edges: Edges,
  at: Int,
) {
  require 0 <= at < source.size, source[at].start < source[at].end
  claim if carry([span], source, target, edges) returns there and there.adjustments.is_empty() {
    carry(there.spans, target, source, :refuse) returns back
      and back.spans.size == 1
      and (back.spans[0].start <= at < back.spans[0].end) == (span.start <= at < span.end)
  }
}

// The harms of spreading and gathering.

// Spans that are spread come back in order, as they were or just as listed, with nothing repaired
// or disputed. `tags` may have anything on the masked pieces. By its own claim of when it
// succeeds, `gather` accepts any words and pieces that `spread` did.
pub proof fn spread_spans_come_back(
  spans: [Span<Text>],
  tags: [Tag<Text>],
  words: [Extent],
  pieces: [Extent],
  convention: Convention,
  mode: Mode,
  policy: Policy,
) {
  require tags.size == pieces.size
  claim if spread(spans, words, pieces, convention, mode) returns there
      and (every at, tag in there.tags { tag is none or tag == tags[at] })
      and gather(tags, words, pieces, convention, mode, policy) returns back {
    is_layout(back.spans, words.size)
      and tagging.are_as_listed(back.spans, spans, there.trims)
      and back.repairs.is_empty()
      and back.disputed.is_empty()
      and back.unseen == there.unseen
  }

  if spread(spans, words, pieces, convention, mode) returns there
      and (every at, tag in there.tags { tag is none or tag == tags[at] })
      and gather(tags, words, pieces, convention, mode, policy) returns back {
    owners = tagging.owners_of(words, pieces, mode)
    holders = tagging.present(owners)
    seen = tagging.seen_of(words.size, holders)
    voted = seen.map(word => tagging.elected(tagging.votes_for(word, tags, owners)))
    counted = tagging.align(words, pieces).counted(mode)
    tagging.spread_tags_are_elected(
      spans, there.tags, tags, counted, owners, words.size, convention,
    )

    repaired = repair(voted, convention, policy)
    prove repaired.repairs.is_empty()

    filter_none(seen, word => not tagging.is_unanimous(tagging.votes_for(word, tags, owners)))
    tagging.runs_are_what_is_kept(back.spans, repaired.spans, spans, voted, seen, words.size)
    tagging.kept_spans_are_as_listed(back.spans, spans, there.trims, seen, holders)
  }
}

// In either mode, a word is listed as unseen just if no piece belongs to it.
pub proof fn unseen_words_have_no_piece(
  spans: [Span<Text>],
  words: [Extent],
  pieces: [Extent],
  convention: Convention,
  mode: Mode,
  word: Int,
) {
  require 0 <= word < words.size
  claim if spread(spans, words, pieces, convention, mode) returns there {
    there.unseen.has(word) == every piece in pieces { not tagging.belongs_to(piece, word, words) }
  }

  tagging.first_piece_counts(word, words, pieces, mode)
  prove range_list(0, words.size)[word] == word
}

// Whatever the model predicts, the spans can be encoded, and start and end on seen words.
pub proof fn gathered_spans_are_accepted(
  tags: [Tag<Text>],
  words: [Extent],
  pieces: [Extent],
  convention: Convention,
  mode: Mode,
  policy: Policy,
) {
  claim if gather(tags, words, pieces, convention, mode, policy) returns gathered {
    encode(gathered.spans, words.size, convention) succeeds and every span in gathered.spans {
      not gathered.unseen.has(span.start) and not gathered.unseen.has(span.end - 1)
    }
  }
}

// Unless it's listed as doubtful, a gathered span has every word that its own pieces cover, and
// some piece covers each of its words that isn't empty.
pub proof fn no_span_is_wrong_silently(
  tags: [Tag<Text>],
  words: [Extent],
  pieces: [Extent],
  convention: Convention,
  mode: Mode,
  policy: Policy,
  k: Int,
  word: Int,
) {
  require 0 <= word < words.size, words[word].start < words[word].end
  claim if gather(tags, words, pieces, convention, mode, policy) returns gathered
      and gathered.spans.get(k) is some(span)
      and not gathered.doubtful.has(k) {
    if span.start <= word < span.end {
      any piece in pieces {
        max(piece.start, words[word].start) < min(piece.end, words[word].end)
      }
    } else {
      every piece in pieces {
        min(piece.end, words[word].end) <= max(piece.start, words[word].start)
          or every own in span.start..span.end { not tagging.belongs_to(piece, own, words) }
      }
    }
  }

  if gather(tags, words, pieces, convention, mode, policy) returns gathered
      and gathered.spans.get(k) is some(span) {
    prove range_list(0, gathered.spans.size)[k] == k
    prove every piece in pieces {
      every own in span.start..span.end {
        (tagging.owner_of(piece, words) == own) == tagging.belongs_to(piece, own, words)
      }
    }
  }
}

// The harms of renaming.

// No span is merged, split, moved or dropped, whatever the table.
pub proof fn renaming_keeps_every_span(
  tags: [Tag<Text>],
  convention: Convention,
  pairs: [(Text, Text)],
) {
  claim if rename(tags, convention, pairs) returns renamed {
    decode(renamed, convention) == decode(tags, convention)
      .map(span => { Span { ..span, label: tagging.new_label(span.label, pairs) } })
  }

  if rename(tags, convention, pairs) returns renamed {
    expected = decode(tags, convention)
      .map(span => { Span { ..span, label: tagging.new_label(span.label, pairs) } })

    tagging.runs_are_unique(decode(renamed, convention), expected, renamed)
  }
}

// A table that's made of some pairs gives just the answer or the failure that they do.
pub proof fn a_table_renames_as_its_pairs_do(
  tags: [Tag<Text>],
  convention: Convention,
  pairs: [(Text, Text)],
) {
  spec names = tagging.LabelTable.new(pairs)
  claim if rename(tags, convention, pairs) returns renamed {
    rename_by_table(tags, convention, names) returns same and same == renamed
  }

  claim if rename(tags, convention, pairs) fails failure {
    rename_by_table(tags, convention, names) fails same and same == failure
  }
}

// With an empty table, a possible sequence is accepted, and comes back unchanged.
pub proof fn empty_table_changes_nothing(tags: [Tag<Text>], convention: Convention) {
  require tagging.all_possible(tags, convention)
  claim rename(tags, convention, []) returns renamed and renamed == tags
}

// The laws of reading text.

// Every tag comes back from its text, in each of the three spellings, unless its label has a line
// end.
pub proof fn tags_read_back(tag: Tag<Text>, letters: Letters) {
  claim if tag is :marked(_, label) and not is_one_line(label) {
    parse_tag(tag.spelled(letters)) is none
  } else {
    parse_tag(tag.spelled(letters)) == tag
  }
}

// Only a tag's own spellings are read as that tag, so no part of a text is ignored.
pub proof fn only_spellings_are_read(text: Str) {
  claim if parse_tag(text) is some(tag) {
    tag.spelled(:bioes) == text or tag.spelled(:bilou) == text or tag.spelled(:bmes) == text
  }
}

// No label that's read has a line end in it, and nor has the message about a text that's refused.
pub proof fn no_line_end_gets_through(text: Str, refusal: NotATag) {
  claim if parse_tag(text) is some(:marked(_, label)) { is_one_line(label) }
  claim is_one_line(refusal.text())
}

spec fn is_one_line(text: Str) -> Bool {
  every byte in text.bytes { byte != '\r' and byte != '\n' }
}

// The types of label that the proofs cover.

// A generic function's claims are proved for each label type that it's given here.
pub type Kind = person | place | other

pub fn with_texts(spans: [Span<Text>], items: [Extent]) { make_each_call(spans, items) }
pub fn with_numbers(spans: [Span<Int>], items: [Extent]) { make_each_call(spans, items) }
pub fn with_variants(spans: [Span<Kind>], items: [Extent]) { make_each_call(spans, items) }

fn make_each_call<L: Equal + Copy + Owned>(spans: [Span<L>], items: [Extent]) {
  tags = encode(spans, items.size, :bio)
  _ = decode(tags, :bio)
  _ = repair(tags, :bio, :keep)
  _ = carry(spans, items, items, :expand)
  _ = spread(spans, items, items, :bio, :all)
  _ = gather(tags, items, items, :bio, :all, :keep)
  _ = rename(tags, :bio, spans.map(span => (span.label, span.label)))
}
