import tagging {
  Convention, Extent, Loss, Mode, OutOfOrder, OutOfRange, Span, Spread, Trim, spread,
}
import ./helpers { extents, row, span }
import ./samples { outer, pieces, three, words }

// A dash stands for a masked piece.
fn line(outcome: Spread<Text>) -> Text {
  outcome.tags.map(tag => if tag is some(shown) { "{shown}" } else { "-" }).join(" ")
}

test "the pieces that count are tagged as one sequence, and the rest are masked" {
  (mode, expected) = each(
    (Mode.first, "- B-PER E-PER - O S-PER - - -"),
    (Mode.all, "- B-PER I-PER E-PER O B-PER I-PER E-PER -"),
  )

  outcome = spread([span(0, 2, "PER"), span(3, 4, "PER")], words, pieces, :bioes, mode)
  expect line(outcome) == expected
  expect outcome.trims.is_empty() and outcome.unseen.is_empty()
}

test "a text that was cut short has its spans trimmed or dropped, and listed in the order given" {
  outcome = spread([span(3, 4, "PER"), span(0, 2, "PER")], words, pieces[..2], :bioes, :first)
  expect line(outcome) == "- S-PER"
  expect outcome.trims
    == [Trim { index: 0, kept: none }, Trim { index: 1, kept: span(0, 1, "PER") }]
  expect outcome.unseen == [1, 2, 3]
}

test "a span runs across an unseen word, and isn't listed" {
  outcome = spread([span(0, 3, "X")], three, outer, :bio, :first)
  expect line(outcome) == "B-X I-X"
  expect outcome.trims.is_empty() and outcome.unseen == [1]
}

test "spans that only an unseen word parts are neighbors, which IO refuses" {
  spans = [span(0, 1, "X"), span(2, 3, "X")]
  outcome = spread(spans, three, outer, :iob1, :first)
  expect line(outcome) == "I-X B-X" and outcome.trims.is_empty()
  expect spread(spans, three, outer, :io, :first) fails Loss(loss)
    and "{loss}" == "the span X 2..3 can't be told apart from X 0..1"
}

test "the leftmost spans that would merge are named as given, even around one that's dropped" {
  letters = row(9)
  spans = [span(8, 9, "X"), span(5, 7, "X"), span(3, 4, "X"), span(0, 2, "X")]
  expect spread(spans, letters, [letters[0], letters[6], letters[8]], :io, :all) fails Loss(loss)
    and loss == Loss { span: spans[1], cause: :merges_with(spans[3]) }
}

test "a piece belongs to the word with which it shares the most, and the earliest on a tie" {
  // "(Ada)."
  marks = extents([(0, 1), (1, 4), (4, 5), (5, 6)])
  outcome = spread([span(1, 2, "PER")], marks, extents([(0, 4), (4, 6)]), :bio, :all)
  expect line(outcome) == "B-PER O"
  expect outcome.trims.is_empty() and outcome.unseen == [0, 3]
}

test "a piece between two words is masked, and an empty word is unseen" {
  gapped = extents([(0, 3), (2, 2), (4, 6)])
  outcome = spread([span(0, 3, "X")], gapped, extents([(0, 3), (3, 4), (4, 6)]), :bioes, :all)
  expect line(outcome) == "B-X - E-X" and outcome.unseen == [1]
}

test "a word that its piece only partly covers isn't trimmed" {
  outcome = spread([span(0, 1, "PER")], extents([(0, 8)]), extents([(0, 4)]), :bioes, :all)
  expect line(outcome) == "S-PER" and outcome.trims.is_empty()
}

test "a sentence pair is taken for one text, if its offsets happen not to go back" {
  pair = extents([(0, 0), (0, 3), (0, 0), (0, 3), (4, 9)])
  outcome = spread([span(0, 1, "PER")], extents([(0, 3), (4, 9)]), pair, :bio, :first)
  expect line(outcome) == "- B-PER - - O"
  expect outcome.trims.is_empty() and outcome.unseen.is_empty()
}

test "offsets may be any numbers" {
  (low, high) = (Int.min_value(), Int.max_value())
  whole = extents([(low, high)])
  expect spread(List<Span<Text>>(), extents([(low, -1), (-1, high)]), whole, :bio, :all).unseen
    == [0]
  expect spread(List<Span<Text>>(), extents([(low, 0), (0, high)]), whole, :bio, :all).unseen == [1]
}

test "what encoding refuses is refused, even in spans that would be dropped" {
  cut = each(pieces, List<Extent>())
  expect spread([span(0, 2, "PER"), span(1, 2, "LOC")], words, cut, :bio, :first) fails Loss(loss)
    and "{loss}" == "the span LOC 1..2 overlaps PER 0..2"
  expect spread([span(2, 2, "X")], words, cut, :bio, :all) fails Loss { cause: :empty, .. }
}

test "a bad span is named first, then bad words, bad pieces, encoding's loss, and last a merge" {
  spans = [span(0, 1, "X"), span(2, 3, "X"), span(3, 3, "Y")]
  (bad_words, bad_pieces) = (three.reversed(), outer.reversed())
  expect spread(spans[..] + [span(1, 4, "Z")], bad_words, bad_pieces, :io, :all) fails OutOfRange {
    start: 1,
    end: 4,
    size: 3,
  }

  expect spread(spans, bad_words, bad_pieces, :io, :all) fails OutOfOrder {
    side: :source,
    at: 1,
    ..,
  }

  expect spread(spans, three, bad_pieces, :io, :all) fails OutOfOrder { side: :target, at: 1, .. }
  expect spread(spans, three, outer, :io, :all) fails Loss { cause: :empty, .. }
}
