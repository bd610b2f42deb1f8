// Inputs on which a call that took quadratic time wouldn't finish.
import tagging {
  Edges, Extent, Policy, Span, Tag, carry, decode, encode, encode_lossy, gather, repair, spread,
}
import ./helpers { row }

const size = 200_000

test "many adjacent spans make a round trip" {
  spans = List.filled_by(size, at => Span { start: at, end: at + 1, label: 7 })
  expect decode(encode(spans.reversed(), size, :iob1), :iob1) == spans
}

test "many strays are repaired" {
  tags = List.filled_by(size, at => Tag<Int>.marked(:inside, at))
  expect repair(tags, :bioes, each(Policy.all)).repairs.size == size
}

test "of many spans with one extent, the first is kept, and the others are listed in order" {
  spans = List.filled_by(size, at => Span { start: at % 2, end: at % 2 + 1, label: at })
  encoded = encode_lossy(spans, 2, :bio)
  expect encoded.tags == [:marked(:begin, 0), :marked(:begin, 1)]
  expect encoded.losses.map(loss => loss.span)
    == spans[2..].filter(span => span.start == 0) + spans[2..].filter(span => span.start == 1)
}

test "many long, nested spans are reported and carried" {
  spans = List.filled_by(size, at => Span { start: at, end: size, label: 7 })
  expect encode_lossy(spans, size, :bio).losses.size == size - 1

  units = row(size)
  pairs = row(size / 2, width: 2)
  expect carry(spans, units, pairs, :expand).adjustments.size == size / 2
}

test "many spans are carried past many empty items" {
  // Only the middle item has material, so a walk from either edge of a span would be long.
  items = List.filled_by(size, at => Extent { start: 0, end: if at == size / 2 { 1 } else { 0 } })
  spans = List.filled(size, Span { start: 0, end: size, label: 7 })
  expect carry(spans, items, items, each(Edges.all)).spans
    == List.filled(size, Span { start: size / 2, end: size / 2 + 1, label: 7 })
}

test "many neighbors that merge are each reported" {
  spans = List.filled_by(size, at => Span { start: at, end: at + 1, label: 7 })
  expect encode_lossy(spans, size, :io).losses.size == size - 1
}

test "a word with many pieces is spread and gathered" {
  word = [Extent { start: 0, end: size }]
  pieces = row(size)
  spans = [Span { start: 0, end: 1, label: 7 }]
  expect spread(spans, word, pieces, :io, :all).tags
    == List.filled(size, some(Tag<Int>.marked(:inside, 7)))

  // The winner first appears a third of the way along.
  tags = List.filled_by(size, at => Tag<Int>.marked(:inside, if at < size / 3 { 6 } else { 7 }))
  expect gather(tags, word, pieces, :io, :all, :keep).spans == spans
}

test "many spans are dropped from the words that one piece covers" {
  words = row(size)
  spans = List.filled_by(size, at => Span { start: at, end: at + 1, label: 7 })
  expect spread(spans.reversed(), words, [Extent { start: 0, end: size }], :bio, :all).trims.size
    == size - 1
}

test "many spans are doubtful, and a long one isn't" {
  words = row(size)
  pieces = row(size / 2, width: 2)
  begun = List.filled(size / 2, Tag<Int>.marked(:begin, 7))
  expect gather(begun, words, pieces, :bio, :first, :keep).doubtful
    == List.filled_by(size / 2, k => k)

  continued = List.filled(size, Tag<Int>.marked(:inside, 7))
  expect gather(continued, words, words, :io, :first, :keep).doubtful.is_empty()
}
