// Inputs on which a call that took quadratic time wouldn't finish.
import tagging { Extent, Policy, Span, Tag, carry, decode, encode, encode_lossy, repair }

const size = 200_000

test "many adjacent spans make a round trip" {
  spans = List.filled_by(size, at => Span { start: at, end: at + 1, label: 7 })
  expect decode(encode(spans.reversed(), size, :iob1), :iob1) == spans
}

test "many strays are repaired" {
  tags = List.filled_by(size, at => Tag<Int>.marked(:inside, at))
  expect repair(tags, :bioes, each(Policy.all)).repairs.size == size
}

test "many long, nested spans are reported and carried" {
  spans = List.filled_by(size, at => Span { start: at, end: size, label: 7 })
  expect encode_lossy(spans, size, :bio).losses.size == size - 1

  units = List.filled_by(size, at => Extent { start: at, end: at + 1 })
  pairs = List.filled_by(size / 2, at => Extent { start: 2 * at, end: 2 * at + 2 })
  expect carry(spans, units, pairs, :expand).adjustments.size == size / 2
}
