// From spans over words to a tag or a mask on each of their pieces, for training a model.

part of tagging

// The span at `index` in the caller's list starts or ends on an unseen word. `kept` runs from its
// first seen word to its last, or is none if it has no seen word, and was dropped.
pub data Trim<L: Owned> { index: Int, kept: Span<L>? }

Trim<L: Shown + Owned> is Shown {
  fn text(self) -> Text {
    kept = @kept else return "span {@index} had no word with a piece, and was dropped"
    "span {@index} was trimmed to {kept}"
  }
}

// A tag for each piece, or none where it's masked. `trims` is in the order that the spans were
// given, and `unseen` has the words that have no piece.
pub data Spread<L: Owned> { tags: List<Tag<L>?>, trims: List<Trim<L>>, unseen: List<Int> }

// Tags the pieces that count as one sequence, and masks the rest. The spans are over the words, and
// may be in any order. It refuses whatever `encode` would over the words, and then two spans that
// would merge because only unseen words part them.
pub fn spread<L: Equal + Copy + Owned>(
  spans: [Span<L>],
  words: [Extent],
  pieces: [Extent],
  convention: Convention,
  mode: Mode,
) -> Spread<L> fails OutOfRange | OutOfOrder | Loss<L> {
  // For importers' releases. See src/bounds.stet.
  claim if succeeds { result.tags.size == pieces.size }
  claim if succeeds { trims_in_bounds(result.trims, spans.size) }
  claim if succeeds { positions_in_bounds(result.unseen, words.size) }

  spec owners = owners_of(words, pieces, mode)
  spec holders = present(owners)
  spec is_good_input =
    are_in_range(spans, words.size) and is_division(words) and is_division(pieces)

  claim succeeds
    == (is_good_input and can_express(spans, convention) and none_merge(spans, holders, convention))
  claim if succeeds {
    every at in 0..pieces.size { (result.tags[at] is none) == (owners[at] is none) }
  }

  claim if succeeds { all_possible(present(result.tags), convention) }
  claim if succeeds { covers_words(spans, present(result.tags), holders) }
  claim if succeeds { lists_trims(result.trims, spans, holders) }
  claim if succeeds { result.unseen == unseen_of(words.size, holders) }

  claim if fails OutOfRange(first) { is_first_out_of_range(first, spans, words.size) }
  claim if fails OutOfOrder(first) {
    are_in_range(spans, words.size) and is_first_bad_extent(first, words, pieces)
  }

  claim if fails Loss(first) {
    is_good_input
      and if can_express(spans, convention) {
        is_first_merge(first, spans, holders, convention)
      } else {
        losses_of(left_to_right(spans), convention).first() == first
      }
  }

  // `encode` checks the ranges too, but bad extents are reported between those and its losses.
  check_ranges(spans, words.size)
  counted = align(words, pieces).counted(mode)
  _ = encode(spans, words.size, convention)

  sorted = left_to_right(spans)
  prove follow_in_turn(sorted)
  placed = place(sorted, counted, convention)
  tags = write_tags(placed, counted.size, convention)
  masked = mask(tags, counted, pieces.size)
  proof placed_spans_cover_words(placed, sorted, tags, counted)
  (_, unseen) = split_words(words.size, counted)
  Spread { tags: masked, trims: list_trims(spans, counted), unseen }
}

// Returns the span over the counted pieces of this span's words, or none if they have none.
fn over_counted<L: Equal + Copy + Owned>(span: Span<L>, counted: [AlignedPiece]) -> Span<L>? {
  // For importers' releases. See src/bounds.stet.
  claim if result is some(moved) { 0 <= moved.start < moved.end <= counted.size }

  claim if are_in_order(counted) {
    (result is not none) == any_seen(span.start, span.end, holders_of(counted))
      and if result is some(moved) { is_moved(moved, span, counted) }
  }

  start = count_before(span.start, counted)
  end = count_before(span.end, counted)
  if start < end { Span { start, end, label: span.label } } else { none }
}

// Moves spans that are in order onto the counted pieces, and fails at the first two that merge.
fn place<L: Equal + Copy + Owned>(
  spans: [Span<L>],
  counted: [AlignedPiece],
  convention: Convention,
) -> List<Span<L>> fails Loss<L> {
  // For importers' releases. See src/bounds.stet.
  claim if succeeds { spans_in_bounds(result, counted.size) }

  spec is_ordered = are_in_order(counted) and follow_in_turn(spans)

  claim if is_ordered {
    succeeds == none_merge(spans, holders_of(counted), convention)
  }

  claim if is_ordered and fails first {
    is_first_merge(first, spans, holders_of(counted), convention)
  }

  claim if is_ordered and succeeds {
    is_layout(result, counted.size) and stay_apart(result, convention)
  }

  claim if is_ordered and succeeds { are_placed(result, spans, counted) }

  var placed = List<Span<L>>(), previous = 0
  for k, span in spans {
    invariant if is_ordered {
      is_layout(placed, counted.size) and stay_apart(placed, convention)
    }

    invariant if is_ordered { are_placed(placed, spans[..k], counted) }
    invariant if is_ordered { is_last_placed(placed.last(), previous, spans[..k], counted) }
    invariant if is_ordered {
      every j in 0..k {
        every left in spans {
          not would_merge(left, spans[j], holders_of(counted), convention)
        }
      }
    }

    moved = over_counted(span, counted) else continue
    proof if is_ordered {
      only_the_last_can_merge(moved, k, placed.last(), previous, spans, counted, convention)
    }

    if convention == :io and placed.last() is some(last) and are_twins(last, moved) {
      fail Loss { span, cause: :merges_with(spans[previous]) }
    }

    placed.push(moved)
    previous = k
  }

  placed
}

// Puts the counted pieces' tags in their places among all `size` pieces.
fn mask<L: Copy + Owned>(tags: [Tag<L>], counted: [AlignedPiece], size: Size) -> List<Tag<L>?> {
  require tags.size == counted.size, pieces_in_bounds(counted, size)

  // For importers' releases. See src/bounds.stet.
  claim result.size == size

  claim if are_in_order(counted) {
    identical(present(result), tags)
      and every k in 0..counted.size { identical(result[counted[k].at], some(tags[k])) }
  }

  claim every at in 0..size {
    result[at] is none or any piece in counted { piece.at == at }
  }

  var masked = List<Tag<L>?>.filled(size, none)
  for k, piece in counted { masked[piece.at] = tags[k] }
  proof if are_in_order(counted) { present_items_are_counted(masked, counted) }
  masked
}

fn list_trims<L: Equal + Copy + Owned>(spans: [Span<L>], counted: [AlignedPiece]) -> List<Trim<L>> {
  // For importers' releases. See src/bounds.stet.
  claim trims_in_bounds(result, spans.size)

  claim if are_in_order(counted) { lists_trims(result, spans, holders_of(counted)) }

  var trims = List<Trim<L>>()
  for index, span in spans {
    kept = trim(span, counted)
    if kept?.start != span.start or kept?.end != span.end { trims.push(Trim { index, kept }) }
  }

  trims
}

// Returns the span from its first seen word to its last, or none if it has none.
fn trim<L: Equal + Copy + Owned>(span: Span<L>, counted: [AlignedPiece]) -> Span<L>? {
  claim if are_in_order(counted) { is_kept(result, span, holders_of(counted)) }

  Span { start, end, label } = try over_counted(span, counted)
  Span { start: counted[start].word, end: counted[end - 1].word + 1, label }
}
