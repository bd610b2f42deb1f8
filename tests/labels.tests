// Labels that the proofs don't cover: those that may not equal themselves.
import tagging { Convention, Impossible, Loss, Policy, Span, Tag, decode, encode, repair }

const nan = 0.0 / 0.0

test "a span that's labeled NaN is a loss" {
  spans = [Span { start: 0, end: 2, label: nan }]
  expect encode(spans, 2, each(Convention.all)) fails Loss { .. }
}

test "a tag that's labeled NaN is impossible" {
  tags = [Tag<F64>.marked(:inside, 1.0), :marked(:inside, nan), :marked(:inside, nan)]
  expect decode(tags, :io) fails Impossible { at: 1, .. }
}

test "a repair puts a tag that's labeled NaN outside, and joins nothing across it" {
  tags = [Tag<F64>.marked(:begin, 1.0), :marked(:inside, nan), :marked(:inside, 2.0)]
  repaired = repair(tags, :bio, each(Policy.keep, :join))
  expect repaired.tags == [:marked(:begin, 1.0), :outside, :marked(:begin, 2.0)]
  expect repaired.repairs.map(each => "{each}")
    == ["I-NaN at item 1 became O", "I-2 at item 2 became B-2"]
}
