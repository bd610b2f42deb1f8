// From a model's tag on each piece to spans over the words.

part of tagging

// The number of tags isn't the number of pieces.
pub data WrongCount { tags: Int, pieces: Int }

WrongCount is Shown {
  fn text(self) -> Text {
    "got {@tags.with_noun("tag", "tags")} for {@pieces.with_noun("piece", "pieces")}"
  }
}

// Each list is in order, and by position among all the words. A repair is of the tag that a word's
// pieces voted for. The `disputed` words have pieces that disagree, and the `unseen` have none.
//
// `doubtful` has positions in `spans`. Such a span leaves out a word that its own pieces cover, or
// takes in one that no piece covers.
pub data Gathered<L: Owned> {
  spans: List<Span<L>>,
  repairs: List<Repair<L>>,
  disputed: List<Int>,
  unseen: List<Int>,

  // This came after the others, and the default keeps a program that builds a Gathered compiling.
  doubtful: List<Int> = [],
}

// Takes a tag for every piece, and ignores those that don't count. The others vote on their word's
// tag, and the seen words' tags are repaired as one sequence. So a span may run across unseen
// words, but never starts or ends on one.
pub fn gather<L: Equal + Copy + Owned>(
  tags: [Tag<L>],
  words: [Extent],
  pieces: [Extent],
  convention: Convention,
  mode: Mode,
  policy: Policy,
) -> Gathered<L> fails WrongCount | OutOfOrder {
  // For importers' releases. See src/bounds.stet.
  claim if succeeds { spans_in_bounds(result.spans, words.size) }
  claim if succeeds { repairs_in_bounds(result.repairs, words.size) }
  claim if succeeds { positions_in_bounds(result.disputed, words.size) }
  claim if succeeds { positions_in_bounds(result.unseen, words.size) }
  claim if succeeds { positions_in_bounds(result.doubtful, result.spans.size) }

  spec owners = owners_of(words, pieces, mode)
  spec seen_words = seen_of(words.size, present(owners))
  spec word_tags = seen_words.map(word => elected(votes_for(word, tags, owners)))

  claim succeeds == (tags.size == pieces.size and is_division(words) and is_division(pieces))
  claim if succeeds {
    repair(word_tags, convention, policy) returns _
      and is_renumbered(result, repair(word_tags, convention, policy), seen_words)
  }

  claim if succeeds {
    result.disputed == seen_words.filter(word => not is_unanimous(votes_for(word, tags, owners)))
  }

  claim if succeeds { result.doubtful == doubtful_of(result.spans, words, pieces) }
  claim if succeeds { result.unseen == unseen_of(words.size, present(owners)) }
  claim if succeeds {
    is_layout(result.spans, words.size) and can_express(result.spans, convention)
  }

  claim if fails WrongCount(count) {
    tags.size != pieces.size and count.tags == tags.size and count.pieces == pieces.size
  }

  claim if fails OutOfOrder(first) {
    tags.size == pieces.size and is_first_bad_extent(first, words, pieces)
  }

  if tags.size != pieces.size { fail WrongCount { tags: tags.size, pieces: pieces.size } }
  alignment = align(words, pieces)
  counted = alignment.counted(mode)
  (blocks, unseen) = split_words(words.size, counted)

  votes = counted.map(piece => tags[piece.at])
  var voted = List<Tag<L>>(), disputed = List<Int>()
  for done, block in blocks {
    invariant voted == word_tags[..done]
    invariant disputed
      == seen_words[..done].filter(word => not is_unanimous(votes_for(word, tags, owners)))

    own = votes[block.low..block.high]
    proof votes_stand_together(block.low, block.high, block.word, tags, counted, owners)
    prove own == votes_for(block.word, tags, owners)
    voted.push(elect(own))
    if is_disputed(own) { disputed.push(block.word) }
  }

  prove voted == word_tags
  repaired = repair(voted, convention, policy)
  spans = repaired.spans.map(span => over_words(span, blocks))
  proof gathered_spans_can_be_encoded(
    spans, repaired.spans, repaired.tags, seen_words, words.size, convention,
  )
  doubtful = list_doubtful(spans, alignment)
  Gathered {
    spans,
    repairs: repaired.repairs.map(change => Repair { ..change, at: blocks[change.at].word }),
    disputed,
    unseen,
    doubtful,
  }
}

// Turns a span over the seen words into one over all the words. It's inline so that `gather`'s
// first claim is proved for every type of label.
inline fn over_words<L: Copy + Owned>(span: Span<L>, seen: [Block]) -> Span<L> {
  require 0 <= span.start < span.end <= seen.size

  Span { start: seen[span.start].word, end: seen[span.end - 1].word + 1, label: span.label }
}

// Returns a word's tag, given those of its counted pieces.
fn elect<L: Equal + Copy + Owned>(votes: [Tag<L>]) -> Tag<L> {
  require not votes.is_empty()
  claim result == elected(votes)

  var first = 0, most = 0
  for at, vote in votes {
    invariant 0 <= first < votes.size
      and most == if at == 0 { 0 } else { support_of(votes[first], votes) }
    invariant every k in 0..at { support_of(votes[k], votes) <= most }
    invariant first <= at and every k in 0..first { support_of(votes[k], votes) < most }

    // Labels can only be compared, so each is counted where it first appears. Looking backward
    // keeps a long word with few labels from taking quadratic time.
    if votes[..at].find_last_where(earlier => agree(earlier, vote)) is not none { continue }
    count = votes.count(other => agree(other, vote))
    if count > most { (first, most) = (at, count) }
  }

  prove votes.find_where(vote => is_leading(vote, votes)) == first
  :marked(opening, label) = votes[first] else return :outside
  if not is_label(label) { return :outside }
  marks_end =
    votes.last_where(vote => agree(vote, votes[first])) is some(:marked(:end | :single, _))
  :marked(mark_for(opening.marks_start(), marks_end), label)
}

// Whether two tags vote for the same label, or both for outside, as a bad label does.
fn agree<L: Equal + Owned>(a: Tag<L>, b: Tag<L>) -> Bool {
  claim result == (choice_of(a) == choice_of(b))

  if a is :marked(_, label) and is_label(label) {
    b is :marked(_, other) and other == label
  } else {
    not has_good_label(b)
  }
}

fn has_good_label<L: Equal + Owned>(tag: Tag<L>) -> Bool {
  tag is :marked(_, label) and is_label(label)
}

// Whether a word's counted pieces are neither all outside, nor all in one span.
fn is_disputed<L: Equal + Owned>(votes: [Tag<L>]) -> Bool {
  claim result == not is_unanimous(votes)

  if votes.all(vote => vote is :outside) { return false }
  not (has_good_label(votes[0]) and every boundary in 1..votes.size { is_crossed(votes, boundary) })
}
