// Labels that the proofs don't cover: those that may not equal themselves.
import tagging {
  Convention, Extent, Impossible, Loss, Mark, Policy, Span, Tag, decode, encode, encode_lossy,
  gather, rename, repair, spread,
}
import ./helpers { row }

const nan = 0.0 / 0.0

test "a span that's labeled NaN is a loss" {
  spans = [Span { start: 0, end: 2, label: nan }]
  expect encode(spans, 2, each(Convention.all)) fails Loss { cause: :bad_label, .. }
}

test "a tag that's labeled NaN is impossible" {
  tags = [Tag<F64>.marked(:inside, 1.0), :marked(:inside, nan), :marked(:inside, nan)]
  expect decode(tags, :io) fails Impossible { at: 1, fault: :bad_label, .. }
}

test "a repair puts a tag that's labeled NaN outside, and joins nothing across it" {
  tags = [Tag<F64>.marked(:begin, 1.0), :marked(:inside, nan), :marked(:inside, 2.0)]
  repaired = repair(tags, :bio, each(Policy.keep, :join))
  expect repaired.tags == [:marked(:begin, 1.0), :outside, :marked(:begin, 2.0)]
  expect repaired.repairs.map(each => "{each}")
    == ["I-NaN at item 1 became O", "I-2 at item 2 became B-2"]
}

test "a bad label comes after an empty span, and before any other cause or fault" {
  spans = [
    Span { start: 0, end: 2, label: 1.0 },
    Span { start: 1, end: 2, label: nan },
    Span { start: 2, end: 2, label: nan },
  ]

  expect encode_lossy(spans, 2, :bio).losses.map(loss => loss.cause) == [:bad_label, :empty]
  expect decode([Tag<F64>.marked(:single, nan)], :bio) fails Impossible { fault: :bad_label, .. }
}

// Which of three labels to use. Only the last doesn't equal itself.
type Choice = Int where 0 <= it <= 2
type Position = Int where 0 <= it <= 6

const floats = [1.0, 2.0, nan]
const pairs = [(7, 1.0), (7, 2.0), (7, nan)]

fn expect_accounted_for<L: Equal + Copy + Owned>(spans: [Span<L>], convention: Convention) {
  encoded = encode_lossy(spans, 6, convention)
  expect decode(encoded.tags, convention).size + encoded.losses.size == spans.size

  // A span that can't come back costs no other span its tags.
  expect encoded.tags == encode_lossy(spans.filter(span => span == span), 6, convention).tags
}

test "whatever its label, a span comes back or is a loss" (
  drawn: List<(Position, Position, Choice)>,
) {
  spans = drawn.map(((a, b, label)) => Span { start: min(a, b), end: max(a, b), label })
  for convention in Convention.all {
    expect_accounted_for(spans.map(span => relabeled(span, floats)), convention)
    expect_accounted_for(spans.map(span => relabeled(span, pairs)), convention)
  }
}

fn relabeled<L: Copy + Owned>(span: Span<Choice>, labels: [L]) -> Span<L> {
  Span { start: span.start, end: span.end, label: labels[span.label] }
}

fn expect_repaired<L: Equal + Copy + Owned>(drawn: [(Mark, Choice)?], labels: [L]) {
  tags = drawn.map(tag => {
    if tag is some((mark, choice)) { Tag<L>.marked(mark, labels[choice]) } else { :outside }
  })

  blanked = tags.map(tag => if tag == tag { tag } else { Tag<L>.outside })
  for convention in Convention.all {
    for policy in Policy.all {
      repaired = repair(tags, convention, policy)
      expect decode(repaired.tags, convention) == repaired.spans
      expect repaired.tags == repair(blanked, convention, policy).tags
      if repaired.repairs.is_empty() {
        expect encode(decode(tags, convention), tags.size, convention) == tags
      } else {
        expect decode(tags, convention) fails Impossible { .. }
      }
    }
  }
}

test "whatever their labels, tags are repaired to possible ones, and refused if that changes any" (
  drawn: List<(Mark, Choice)?>,
) {
  expect_repaired(drawn, floats)
  expect_repaired(drawn, pairs)
}

test "a span that's labeled NaN isn't spread" {
  words = [Extent { start: 0, end: 1 }]
  expect spread([Span { start: 0, end: 1, label: nan }], words, words, :bio, :all) fails Loss {
    cause: :bad_label,
    ..,
  }
}

test "a bad label is gathered as outside is, but disputes its word" (drawn: List<(Mark, Choice)?>) {
  tags = drawn.map(tag => {
    if tag is some((mark, choice)) { Tag<F64>.marked(mark, floats[choice]) } else { :outside }
  })

  // Each word has three pieces.
  pieces = row(tags.size)
  words = row(tags.size.ceil_div(3), width: 3)
  blanked = tags.map(tag => if tag == tag { tag } else { Tag<F64>.outside })
  spoiled =
    pieces.filter(piece => tags[piece.start] != blanked[piece.start]).map(piece => piece.start / 3)
  for convention in Convention.all {
    for policy in Policy.all {
      outcome = gather(tags, words, pieces, convention, :all, policy)
      expected = gather(blanked, words, pieces, convention, :all, policy)
      expect outcome.spans == expected.spans and outcome.repairs == expected.repairs
      expect Set.of(outcome.disputed) == Set.of(expected.disputed + spoiled)
      expect encode(outcome.spans, words.size, convention) succeeds
    }
  }
}

test "a rename names the first span that would get a bad label, even after two that would merge" {
  tags = [1.0, 2.0, 3.0, 3.0, 4.0].map(label => Tag<F64>.marked(:inside, label))
  expect rename(tags, each(Convention.io, :iob1, :ioe1), [
    (1.0, 2.0),
    (4.0, nan),
    (3.0, nan),
  ]) fails Loss { span: Span { start: 2, end: 4, .. }, cause: :bad_label }
}

test "a bad label does no harm in a pair that isn't used" {
  tags = [Tag<F64>.marked(:begin, 1.0)]
  expect rename(tags, :bio, [(nan, 3.0), (1.0, 2.0), (1.0, nan), (2.0, nan)])
    == [:marked(:begin, 2.0)]
}

test "an impossible tag comes before a bad new label, and a bad old one can't be renamed" {
  tags = [Tag<F64>.marked(:begin, 1.0), :marked(:begin, nan)]
  expect rename(tags, :bio, [(1.0, nan), (nan, 2.0)]) fails Impossible {
    at: 1,
    fault: :bad_label,
    ..,
  }
}
