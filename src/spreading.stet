// From spans over words to a tag or a mask on each of their pieces, for training a model.

part of tagging

// The span at `index` in the caller's list starts or ends on an unseen word. `kept` runs from its
// first seen word to its last, or is none if it has no seen word, and was dropped.
pub data Trim<L: Owned> { index: Int, kept: Span<L>? }

Trim<L: Shown + Owned> is Shown {
  fn text(self) -> Text {
    kept = @kept else return "span {@index} had no word with a piece, and was dropped"
    "span {@index} was trimmed to {kept}"
  }
}

// A tag for each piece, or none where it's masked. `trims` is in the order that the spans were
// given, and `unseen` has the words that have no piece.
pub data Spread<L: Owned> { tags: List<Tag<L>?>, trims: List<Trim<L>>, unseen: List<Int> }

// Tags the pieces that count as one sequence, and masks the rest. The spans are over the words, and
// may be in any order. It refuses whatever `encode` would over the words, and then two spans that
// would merge because only unseen words part them.
pub fn spread<L: Equal + Copy + Owned>(
  spans: [Span<L>],
  words: [Extent],
  pieces: [Extent],
  convention: Convention,
  mode: Mode,
) -> Spread<L> fails OutOfRange | OutOfOrder | Loss<L> {
  // `encode` checks the ranges too, but bad extents are reported between those and its losses.
  check_ranges(spans, words.size)
  counted = align(words, pieces, mode)
  _ = encode(spans, words.size, convention)

  placed = place(left_to_right(spans), counted, convention)
  (_, unseen) = split_words(words.size, counted)
  Spread {
    tags: mask(write_tags(placed, counted.size, convention), counted, pieces.size),
    trims: list_trims(spans, counted),
    unseen,
  }
}

// Returns the span over the counted pieces of this span's words, or none if they have none.
fn over_counted<L: Copy + Owned>(span: Span<L>, counted: [Counted]) -> Span<L>? {
  start = count_before(span.start, counted)
  end = count_before(span.end, counted)
  if start < end { Span { start, end, label: span.label } } else { none }
}

// Moves spans that are in order onto the counted pieces, and fails at the first two that merge.
fn place<L: Equal + Copy + Owned>(
  spans: [Span<L>],
  counted: [Counted],
  convention: Convention,
) -> List<Span<L>> fails Loss<L> {
  var placed = List<Span<L>>(), previous = 0
  for k, span in spans {
    moved = over_counted(span, counted) else continue
    if convention == :io and placed.last() is some(last) and are_twins(last, moved) {
      fail Loss { span, cause: :merges_with(spans[previous]) }
    }

    placed.push(moved)
    previous = k
  }

  placed
}

// Puts the counted pieces' tags in their places among all `size` pieces.
fn mask<L: Copy + Owned>(tags: [Tag<L>], counted: [Counted], size: Size) -> List<Tag<L>?> {
  var masked = List<Tag<L>?>.filled(size, none)
  for k, piece in counted { masked[piece.at] = tags[k] }
  masked
}

fn list_trims<L: Copy + Owned>(spans: [Span<L>], counted: [Counted]) -> List<Trim<L>> {
  var trims = List<Trim<L>>()
  for index, span in spans {
    kept = trim(span, counted)
    if kept?.start != span.start or kept?.end != span.end { trims.push(Trim { index, kept }) }
  }

  trims
}

// Returns the span from its first seen word to its last, or none if it has none.
fn trim<L: Copy + Owned>(span: Span<L>, counted: [Counted]) -> Span<L>? {
  Span { start, end, label } = try over_counted(span, counted)
  Span { start: counted[start].word, end: counted[end - 1].word + 1, label }
}
