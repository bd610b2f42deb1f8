import tagging { Convention, Encoded, Loss, OutOfRange, Span, decode, encode, encode_lossy }
import ./helpers { Kind, all_layouts, all_lists, has_twins, model_tags, span, tags }

test "each convention tags the same three spans" {
  spans = [span(0, 2, "PER"), span(2, 3, "PER"), span(3, 4, "LOC")]
  expect encode(spans, 5, :iob1) == tags("I-PER I-PER B-PER I-LOC O")
  expect encode(spans, 5, :bio) == tags("B-PER I-PER B-PER B-LOC O")
  expect encode(spans, 5, :ioe1) == tags("I-PER E-PER I-PER I-LOC O")
  expect encode(spans, 5, :ioe2) == tags("I-PER E-PER E-PER E-LOC O")
  expect encode(spans, 5, :bioes) == tags("B-PER E-PER S-PER S-LOC O")
}

test "spans survive a round trip, in whichever order they're given" {
  convention = each(Convention.all)
  size = each(0..=7)
  for spans in all_layouts(size) {
    if convention == :io and has_twins(spans) {
      expect encode(spans, size, convention) fails Loss { cause: :merges_with(_), .. }
      continue
    }

    encoded = encode(spans, size, convention)
    expect encoded == model_tags(spans, size, convention)
    expect encode(spans.reversed(), size, convention) == encoded
    expect decode(encoded, convention) == spans
  }
}

test "IO reports each span that runs into the one before" {
  spans = [span(0, 1, "PER"), span(1, 2, "PER"), span(2, 3, "PER"), span(3, 4, "LOC")]
  encoded = encode_lossy(spans, 4, :io)
  expect encoded.tags == tags("I-PER I-PER I-PER I-LOC")
  expect encoded.losses.map(loss => "{loss}") == [
    "the span PER 1..2 can't be told apart from PER 0..1",
    "the span PER 2..3 can't be told apart from PER 1..2",
  ]
}

test "of overlapping spans, the first to start is kept, then the longer, then the first listed" {
  spans = [span(2, 4, "A"), span(0, 1, "B"), span(0, 3, "C"), span(0, 3, "D"), span(3, 4, "E")]
  encoded = encode_lossy(spans, 4, :bio)
  expect encoded.tags == tags("B-C I-C I-C B-E")
  expect encoded.losses.map(loss => "{loss}") == [
    "the span D 0..3 overlaps C 0..3",
    "the span B 0..1 overlaps C 0..3",
    "the span A 2..4 overlaps C 0..3",
  ]
}

test "no convention can express a repeated span or an empty one" {
  convention = each(Convention.all)
  once = span(0, 1, "PER")
  expect encode([once, once], 1, convention) fails Loss { cause: :overlaps(_), .. }
  expect encode([span(1, 1, "PER")], 1, convention) fails Loss { cause: :empty, .. }
}

test "the strict call fails with the leftmost loss" {
  spans = [span(4, 4, "A"), span(2, 4, "B"), span(1, 3, "C"), span(0, 1, "C")]
  expect encode(spans, 4, :bio) fails Loss(loss)
    and loss == Loss { span: spans[1], cause: :overlaps(spans[2]) }
  expect encode(spans, 4, :io) fails Loss(loss)
    and loss == Loss { span: spans[2], cause: :merges_with(spans[3]) }
}

test "a span that's left out costs no other span its tags" {
  spans = [span(0, 2, "A"), span(1, 3, "B"), span(3, 3, "B"), span(3, 4, "B"), span(2, 3, "C")]
  encoded = encode_lossy(spans, 4, :io)
  expect encoded.tags == tags("I-A I-A I-C I-B")
  expect encoded.losses
    == [Loss { span: spans[1], cause: :overlaps(spans[0]) }, Loss { span: spans[2], cause: :empty }]
}

test "a span that's out of range is refused, even by the lossy call" {
  (start, end) = each((-1, 1), (2, 4), (2, 1), (4, 4), (0, Int.min_value()), (0, Int.max_value()))
  spans = [span(0, 1, "PER"), span(start, end, "PER")]
  expect encode(spans, 3, :bio) fails OutOfRange { size: 3, .. }
  expect encode_lossy(spans, 3, :bio) fails OutOfRange { size: 3, .. }
}

test "the first listed span that's out of range is named, before any loss" {
  spans = [span(0, 0, "A"), span(2, 5, "B"), span(-1, 1, "C")]
  expect encode(spans, 3, :bio) fails OutOfRange { start: 2, end: 5, size: 3 }
  expect encode_lossy(spans, 3, :bio) fails OutOfRange { start: 2, end: 5, size: 3 }
}

type Position = Int where 0 <= it <= 8

test "every span comes back or is reported" (
  drawn: List<(Position, Position, Kind)>,
  convention: Convention,
) {
  spans = drawn.map(((a, b, label)) => Span { start: min(a, b), end: max(a, b), label })
  encoded = encode_lossy(spans, 8, convention)

  // What's left once the spans that were reported as left out are taken away.
  var tagged = copy spans
  for loss in encoded.losses {
    match loss.cause {
      :empty => expect loss.span.start == loss.span.end
      :bad_label => panic("every Kind is a good label")
      :overlaps(other) => expect max(other.start, loss.span.start) < min(other.end, loss.span.end)
      :merges_with(other) => {
        expect convention == :io and has_twins([other, loss.span])
        continue
      }
    }

    _ = tagged.remove(tagged.find(loss.span) else panic("a loss names a span that wasn't given"))
  }

  expect encoded.tags == model_tags(tagged, 8, convention)
  decoded = decode(encoded.tags, convention)
  expect decoded.size + encoded.losses.size == spans.size
  if convention != :io { expect decoded == tagged.sorted_by(each => each.start) }
  if encoded.losses.is_empty() {
    expect encode(spans, 8, convention) == encoded.tags
  } else {
    expect encode(spans, 8, convention) fails Loss { .. }
  }
}

// Goes through every possible extent from left to right, and hands out the items one by one.
fn model_encoding(spans: [Span<Kind>], size: Int, convention: Convention) -> Encoded<Kind> {
  var owners = Map<Int, Span<Kind>>(), losses = List<Loss<Kind>>()
  for start in 0..=size {
    for end in reverse start..=size {
      for given in spans.filter(each => each.start == start and each.end == end) {
        items = List.filled_by(end - start, step => start + step)
        if items.is_empty() {
          losses.push(Loss { span: given, cause: :empty })
        } else if items.first_where(at => owners.has(at)) is some(at) {
          losses.push(Loss { span: given, cause: :overlaps(owners[at]) })
        } else {
          if convention == :io
              and owners.get(start - 1) is some(before)
              and before.label == given.label {
            losses.push(Loss { span: given, cause: :merges_with(before) })
          }

          for at in items { owners[at] = given }
        }
      }
    }
  }

  var tagged = owners.values()
  tagged.dedup()
  Encoded { tags: model_tags(tagged, size, convention), losses }
}

fn expect_as_modeled(spans: [Span<Kind>], size: Size, convention: Convention) {
  expected = model_encoding(spans, size, convention)
  expect encode_lossy(spans, size, convention) == expected
  if expected.losses.first() is some(first) {
    expect encode(spans, size, convention) fails Loss(loss) and loss == first
  } else {
    expect encode(spans, size, convention) == expected.tags
  }
}

// Every list of `count` spans over `size` items, including empty, repeated and overlapping ones.
fn all_span_lists(count: Int, size: Int) -> List<List<Span<Kind>>> {
  var choices = List<Span<Kind>>()
  for start in 0..=size {
    for end in start..=size {
      for label in Kind.all { choices.push(Span { start, end, label }) }
    }
  }

  all_lists(choices, count)
}

test "every short list of spans has the tags and the losses that a plain writer gives it" {
  convention = each(Convention.all)
  for spans in all_span_lists(each(0..=3), 4) { expect_as_modeled(spans, 4, convention) }
}

test "longer lists have the tags and the losses that a plain writer gives them" (
  drawn: List<(Position, Position, Kind)>,
) {
  spans = drawn.map(((a, b, label)) => Span { start: min(a, b), end: max(a, b), label })
  for convention in Convention.all { expect_as_modeled(spans, 8, convention) }
}

test "a label may be a literal, a number or a tuple" {
  expect encode([Span { start: 0, end: 1, label: "PER" }], 1, :bio) == tags("B-PER")
  expect encode([Span { start: 0, end: 1, label: 7 }], 1, :bio) == [:marked(:begin, 7)]
  expect encode([Span { start: 0, end: 1, label: (1, true) }], 1, :io)
    == [:marked(:inside, (1, true))]
}
