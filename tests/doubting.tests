import tagging { Extent, Gathered, Mode, Span, carry, gather, repair }
import ./helpers { extents, row, span, tags }

fn gathered(line: Str, words: [Extent], pieces: [Extent]) -> Gathered<Text> {
  gather(tags(line), words, pieces, :bio, each(Mode.first, :all), :keep)
}

fn expect_doubts(outcome: Gathered<Text>, spans: [Span<Text>], doubtful: [Int]) {
  expect outcome.spans == spans
  expect outcome.doubtful == doubtful
}

const characters: List<Extent> = row(5)
const couples: List<Extent> = extents([(0, 2), (2, 4), (4, 5)])

test "a span that's cut short of its last piece is doubtful" {
  cut = gathered("B-LOC I-LOC O", characters, couples)
  expect_doubts(cut, [span(0, 3, "LOC")], [0])

  whole = gathered("B-LOC I-LOC I-LOC", characters, couples)
  expect_doubts(whole, [span(0, 5, "LOC")], [])

  two = gathered("B-PER B-LOC I-LOC", characters, couples)
  expect_doubts(two, [span(0, 1, "PER"), span(2, 5, "LOC")], [0])
  expect [cut, whole, two].all(outcome => outcome.unseen == [1, 3])
}

test "repairing and carrying gives the whole name, where the words are finer than the pieces" {
  spans = repair(tags("B-LOC I-LOC O"), :bio, :keep).spans
  expect carry(spans, couples, characters, :expand).spans == [span(0, 4, "LOC")]
}

test "a span that runs across a thousand words with no piece is doubtful" {
  words = List.filled_by(1000, at => Extent { start: 2 * at, end: 2 * at + 1 })
  pieces = extents([(0, 1), (0, 0), (1998, 1999)])
  expect_doubts(gathered("B-PER O I-PER", words, pieces), [span(0, 1000, "PER")], [0])
}

test "only the span that has the word with no piece is doubtful" {
  words = extents([(0, 3), (4, 7), (8, 11), (12, 15)])
  pieces = extents([(0, 3), (4, 7), (12, 15)])
  outcome = gathered("B-LOC B-PER I-PER", words, pieces)
  expect_doubts(outcome, [span(0, 1, "LOC"), span(1, 4, "PER")], [1])
}

test "the doubtful positions are among the spans that the policy leaves" {
  line = tags("I-PER B-LOC O")
  kept = gather(line, characters, couples, :bio, :all, :keep)
  expect_doubts(kept, [span(0, 1, "PER"), span(2, 3, "LOC")], [0, 1])

  dropped = gather(line, characters, couples, :bio, :all, :drop)
  expect_doubts(dropped, [span(2, 3, "LOC")], [0])
}

test "a join across a word with no piece makes a span doubtful" {
  words = extents([(0, 3), (4, 7), (8, 11), (12, 15)])
  pieces = extents([(0, 3), (8, 11), (12, 15)])
  line = tags("B-PER I-LOC O")

  joined = gather(line, words, pieces, :bio, :all, :join)
  expect_doubts(joined, [span(0, 3, "PER")], [0])
  expect joined.repairs.map(each => "{each}") == ["I-LOC at item 2 became I-PER"]

  kept = gather(line, words, pieces, :bio, :all, :keep)
  expect_doubts(kept, [span(0, 1, "PER"), span(2, 3, "LOC")], [])
}

test "a piece that doesn't count can make a span doubtful" {
  outcome = gathered("B-PER I-PER", extents([(0, 8), (8, 9)]), extents([(0, 4), (4, 9)]))
  expect_doubts(outcome, [span(0, 1, "PER")], [0])
}

test "a piece that starts in the word before its span makes it doubtful" {
  outcome = gathered("B-PER", extents([(0, 1), (1, 4)]), extents([(0, 4)]))
  expect_doubts(outcome, [span(1, 2, "PER")], [0])
}

test "a space in a piece, or an empty word, casts no doubt" {
  spaced = gathered("O B-PER I-PER", extents([(0, 3), (4, 12)]), extents([(0, 3), (3, 8), (8, 12)]))
  expect_doubts(spaced, [span(1, 2, "PER")], [])

  hollow = gathered("B-PER I-PER", extents([(0, 3), (3, 3), (4, 12)]), extents([(0, 3), (4, 12)]))
  expect_doubts(hollow, [span(0, 3, "PER")], [])
}
