import tagging { Adjustment, Edges, Extent, Mismatch, OutOfOrder, OutOfRange, Span, carry, encode }
import ./helpers { all_divisions, extents, span, units }

// "Ada Lovelace's notes"
const words: List<Extent> = extents([(0, 3), (4, 12), (12, 14), (15, 20)])

// [CLS] Ada Love lace 's notes [SEP]
const pieces: List<Extent> = extents([(0, 0), (0, 3), (4, 8), (8, 12), (12, 14), (15, 20), (0, 0)])

// Ada Love lace's notes
const coarse: List<Extent> = extents([(0, 3), (4, 8), (8, 14), (15, 20)])

test "a span whose edges match goes across and back under every policy" {
  edges = each(Edges.all)
  there = carry([span(0, 2, "PER")], words, pieces, edges)
  expect there.spans == [span(1, 4, "PER")] and there.adjustments.is_empty()
  expect carry(there.spans, pieces, words, edges).spans == [span(0, 2, "PER")]
}

test "an edge inside a piece is expanded, shrunk or refused" {
  spans = [span(3, 4, "DOC"), span(0, 2, "PER")]
  expanded = carry(spans, words, coarse, :expand)
  expect expanded.spans == [span(3, 4, "DOC"), span(0, 3, "PER")]
  expect expanded.adjustments.map(each => "{each}") == ["span 1 at 0..12 became 0..14"]

  shrunk = carry(spans, words, coarse, :shrink)
  expect shrunk.spans == [span(3, 4, "DOC"), span(0, 2, "PER")]
  expect shrunk.adjustments.map(each => "{each}") == ["span 1 at 0..12 became 0..8"]

  expect carry(spans, words, coarse, :refuse) fails Mismatch { index: 1, .. }
}

test "a refusal has the first mismatched span's own extent, and not where it would land" {
  spans = [span(3, 4, "DOC"), span(2, 3, "POS"), span(0, 2, "PER")]
  expect carry(spans, words, coarse, :refuse) fails Mismatch {
    index: 1,
    extent: some(Extent { start: 12, end: 14 }),
  }
}

test "a span that shrinks to nothing is dropped and listed" {
  shrunk = carry([span(2, 3, "POS")], words, coarse, :shrink)
  expect shrunk.spans.is_empty()
  expect shrunk.adjustments.map(each => "{each}") == ["span 0 at 12..14 was dropped"]
}

test "spans that expand into one piece are both listed, and can't then be encoded" {
  expanded = carry([span(0, 2, "PER"), span(2, 3, "POS")], words, coarse, :expand)
  expect expanded.spans == [span(0, 3, "PER"), span(2, 3, "POS")]
  expect expanded.adjustments.size == 2
  expect encode(expanded.spans, coarse.size, :bio) fails tagging.Loss { cause: :overlaps(_), .. }
}

test "a target that was cut short loses nothing silently" {
  spans = [span(0, 2, "PER"), span(3, 4, "DOC")]
  expanded = carry(spans, words, pieces[..3], :expand)
  expect expanded.spans == [span(1, 3, "PER")]
  expect expanded.adjustments.map(each => "{each}")
    == ["span 0 at 0..12 became 0..8", "span 1 at 15..20 was dropped"]

  expect carry(spans, words, pieces[..3], :refuse) fails Mismatch { index: 0, .. }
}

test "a span's middle isn't compared, so it may lose or gain an item there" {
  edges = each(Edges.all)
  full = extents([(0, 3), (4, 7), (8, 11)])
  gapped = extents([(0, 3), (8, 11)])

  there = carry([span(0, 3, "X")], full, gapped, edges)
  expect there.spans == [span(0, 2, "X")] and there.adjustments.is_empty()

  back = carry([span(0, 2, "X")], gapped, full, edges)
  expect back.spans == [span(0, 3, "X")] and back.adjustments.is_empty()
}

test "an item without material is never a span's edge" {
  expect carry([span(0, 7, "ALL")], pieces, pieces, :refuse).spans == [span(1, 6, "ALL")]
  empty = each(span(0, 1, "CLS"), span(2, 2, "GAP"))
  expect carry([empty], pieces, words, :expand).adjustments
    == [Adjustment { index: 0, was: none, now: none }]

  expect carry([empty], pieces, words, :refuse) fails Mismatch { index: 0, extent: none }
}

test "pieces that share a character go together" {
  characters = extents([(0, 1), (1, 2)])
  bytes = extents([(0, 1), (0, 1), (1, 2), (1, 2), (1, 2)])
  expect carry([span(1, 2, "X")], characters, bytes, :refuse).spans == [span(2, 5, "X")]
}

test "an edge between the pieces of one character is a mismatch" {
  characters = extents([(0, 1), (1, 2), (2, 3)])
  bytes = extents([(0, 1), (1, 2), (1, 2), (2, 3)])
  spans = [span(0, 2, "A"), span(2, 4, "B")]
  expect carry(spans, bytes, each(characters, bytes), :refuse) fails Mismatch { index: 0, .. }

  expanded = carry(spans, bytes, characters, :expand)
  expect expanded.spans == [span(0, 2, "A"), span(1, 3, "B")]
  expect expanded.adjustments.map(each => each.index) == [0, 1]

  shrunk = carry(spans, bytes, characters, :shrink)
  expect shrunk.spans == [span(0, 1, "A"), span(2, 3, "B")]
  expect shrunk.adjustments.map(each => "{each}")
    == ["span 0 at 0..2 became 0..1", "span 1 at 1..3 became 2..3"]
}

test "offsets may be any numbers" {
  halves = extents([(Int.min_value(), 0), (0, Int.max_value())])
  whole = extents([(Int.min_value(), Int.max_value())])
  expect carry([span(0, 2, "X")], halves, whole, :refuse).spans == [span(0, 1, "X")]
}

test "bad input is refused under every policy" {
  edges = each(Edges.all)
  spans = [span(0, 1, "X")]
  bad = extents([(2, 6), each((8, 7), (1, 7), (3, 5))])
  expect carry(spans, bad, words, edges) fails OutOfOrder { side: :source, at: 1, .. }
  expect carry(spans, words, bad, edges) fails OutOfOrder { side: :target, at: 1, .. }
  expect carry([span(3, 5, "X")], words, pieces, edges) fails OutOfRange { size: 4, .. }
}

test "a bad span is named first, then a bad source, then a bad target, and then a mismatch" {
  bad = extents([(0, 3), (0, 0), (4, 12), (2, 14), (9, 8)])
  backward = Extent { start: 2, end: 14 }
  spans = [span(0, 2, "PER")]
  expect carry([spans[0], span(4, 6, "X"), span(-1, 0, "Y")], bad, bad, :refuse) fails OutOfRange {
    start: 4,
    end: 6,
    size: 5,
  }

  expect carry(spans, bad, bad, :refuse) fails OutOfOrder(first)
    and first == OutOfOrder { side: :source, at: 3, extent: backward }
  expect carry(spans, words, bad, :refuse) fails OutOfOrder(first)
    and first == OutOfOrder { side: :target, at: 3, extent: backward }
}

// The model looks at every unit of material, and every item.
fn hull(items: [Extent]) -> Extent? {
  all = items.flat_map(units)
  Extent { start: try all.min(), end: (try all.max()) + 1 }
}

fn expect_as_modeled(given: Span<Text>, source: [Extent], target: [Extent], edges: Edges) {
  was = hull(given.of(source))
  material = units(was else Extent { start: 0, end: 0 })
  touched = target.filter(item => units(item).any(unit => material.has(unit)))
  others = (source[..given.start] + source[given.end..]).flat_map(units)
  unshared = material.filter(unit => not others.has(unit))
  is_match = was is not none and hull(touched) == was and unshared == material
  if edges == :refuse and not is_match {
    expect carry([given], source, target, edges) fails Mismatch(refusal)
      and refusal == Mismatch { index: 0, extent: was }
    return
  }

  taken = touched.filter(item => edges != :shrink or units(item).all(unit => unshared.has(unit)))
  carried = carry([given], source, target, edges)
  if target.find_where(item => taken.has(item)) is some(first)
      and target.find_last_where(item => taken.has(item)) is some(last) {
    expect carried.spans == [span(first, last + 1, given.label)]
  } else {
    expect carried.spans.is_empty()
  }

  if is_match {
    expect carried.adjustments.is_empty()
  } else {
    expect carried.adjustments == [Adjustment { index: 0, was, now: hull(taken) }]
  }
}

test "every small span lands where a look at each unit of material puts it" {
  edges = each(Edges.all)
  (start, end) = each((0, 0), (0, 1), (0, 2), (0, 3), (1, 2), (1, 3), (2, 3))
  divisions = all_divisions()
  for source in divisions.filter(division => end <= division.size) {
    for target in divisions {
      expect_as_modeled(span(start, end, "X"), source, target, edges)
    }
  }
}
