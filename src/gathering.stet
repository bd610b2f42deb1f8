// From a model's tag on each piece to spans over the words.

part of tagging

// The number of tags isn't the number of pieces.
pub data WrongCount { tags: Int, pieces: Int }

WrongCount is Shown {
  fn text(self) -> Text {
    "got {@tags.with_noun("tag", "tags")} for {@pieces.with_noun("piece", "pieces")}"
  }
}

// Each list is in order, and by position among all the words. A repair is of the tag that a word's
// pieces voted for. The `disputed` words have pieces that disagree, and the `unseen` have none.
pub data Gathered<L: Owned> {
  spans: List<Span<L>>,
  repairs: List<Repair<L>>,
  disputed: List<Int>,
  unseen: List<Int>,
}

// Takes a tag for every piece, and ignores those that don't count. The others vote on their word's
// tag, and the seen words' tags are repaired as one sequence. So a span may run across unseen
// words, but never starts or ends on one.
pub fn gather<L: Equal + Copy + Owned>(
  tags: [Tag<L>],
  words: [Extent],
  pieces: [Extent],
  convention: Convention,
  mode: Mode,
  policy: Policy,
) -> Gathered<L> fails WrongCount | OutOfOrder {
  if tags.size != pieces.size { fail WrongCount { tags: tags.size, pieces: pieces.size } }
  counted = align(words, pieces, mode)
  (seen, unseen) = split_words(words.size, counted)

  votes = counted.map(piece => tags[piece.at])
  repaired = repair(seen.map(word => elect(votes_of(word, votes, counted))), convention, policy)
  Gathered {
    spans: repaired.spans.map(span => over_words(span, seen)),
    repairs: repaired.repairs.map(change => Repair { ..change, at: seen[change.at] }),
    disputed: seen.filter(word => is_disputed(votes_of(word, votes, counted))),
    unseen,
  }
}

// Of the counted pieces' tags, returns those on this word's pieces.
fn votes_of<L: Owned>(word: Int, votes: [Tag<L>], counted: [Counted]) -> [Tag<L>] {
  votes[count_before(word, counted)..count_before(word + 1, counted)]
}

// Turns a span over the seen words into one over all the words.
fn over_words<L: Copy + Owned>(span: Span<L>, seen: [Int]) -> Span<L> {
  Span { start: seen[span.start], end: seen[span.end - 1] + 1, label: span.label }
}

// Returns a word's tag, given those of its counted pieces.
fn elect<L: Equal + Copy + Owned>(votes: [Tag<L>]) -> Tag<L> {
  var first = 0, most = 0
  for at, vote in votes {
    // Labels can only be compared, so each is counted where it first appears. Looking backward
    // keeps a long word with few labels from taking quadratic time.
    if votes[..at].find_last_where(earlier => agree(earlier, vote)) is not none { continue }
    count = votes.count(other => agree(other, vote))
    if count > most { (first, most) = (at, count) }
  }

  :marked(opening, label) = votes[first] else return :outside
  if not is_label(label) { return :outside }
  marks_end =
    votes.last_where(vote => agree(vote, votes[first])) is some(:marked(:end | :single, _))
  :marked(mark_for(opening.marks_start(), marks_end), label)
}

// Whether two tags vote for the same label, or both for outside, as a bad label does.
fn agree<L: Equal + Owned>(a: Tag<L>, b: Tag<L>) -> Bool {
  if a is :marked(_, label) and is_label(label) {
    b is :marked(_, other) and other == label
  } else {
    not has_good_label(b)
  }
}

fn has_good_label<L: Equal + Owned>(tag: Tag<L>) -> Bool {
  tag is :marked(_, label) and is_label(label)
}

// Whether a word's counted pieces are neither all outside, nor all in one span.
fn is_disputed<L: Equal + Owned>(votes: [Tag<L>]) -> Bool {
  if votes.all(vote => vote is :outside) { return false }
  not (has_good_label(votes[0]) and every boundary in 1..votes.size { is_crossed(votes, boundary) })
}
