import tagging { Extent, Gathered, Mode, OutOfOrder, Policy, Tag, WrongCount, gather }
import ./helpers { extents, row, span, tags }
import ./samples { outer, pieces, three, words }

const predicted = "B-LOC B-PER I-PER I-LOC O B-ORG I-PER I-PER I-PER"

fn repairs(outcome: Gathered<Text>) -> List<Text> { outcome.repairs.map(each => "{each}") }

test "under first, each word has its first piece's tag" {
  expect gather(tags(predicted), words, pieces, :bio, :first, :keep) == Gathered {
    spans: [span(0, 2, "PER"), span(3, 4, "ORG")],
    repairs: [],
    disputed: [],
    unseen: [],
  }
}

test "under all, the pieces vote, and the words' tags are repaired by the policy" {
  kept = gather(tags(predicted), words, pieces, :bio, :all, :keep)
  expect kept.spans == [span(0, 2, "PER"), span(3, 4, "PER")]
  expect repairs(kept) == ["I-PER at item 3 became B-PER"]
  expect kept.disputed == [1, 3] and kept.unseen.is_empty()

  dropped = gather(tags(predicted), words, pieces, :bio, :all, :drop)
  expect dropped.spans == [span(0, 2, "PER")]
  expect repairs(dropped) == ["I-PER at item 3 became O"]
  expect dropped.disputed == [1, 3] and dropped.unseen.is_empty()
}

test "an edge that's marked inside a word disputes it, and doesn't split it" {
  line = "O S-PER B-LOC E-LOC O S-PER B-PER E-PER O"
  expect gather(tags(line), words, pieces, :bioes, :all, :keep) == Gathered {
    spans: [span(0, 1, "PER"), span(1, 2, "LOC"), span(3, 4, "PER")],
    repairs: [],
    disputed: [3],
    unseen: [],
  }
}

test "a span runs across an unseen word, unless the tags part it there" {
  expect gather(tags("B-X I-X"), three, outer, :bio, :first, :keep)
    == Gathered { spans: [span(0, 3, "X")], repairs: [], disputed: [], unseen: [1], doubtful: [0] }
  expect gather(tags("I-X B-X"), three, outer, :iob1, :first, :keep) == Gathered {
    spans: [span(0, 1, "X"), span(2, 3, "X")],
    repairs: [],
    disputed: [],
    unseen: [1],
  }
}

test "positions are among all the words" {
  outcome = gather(tags("O I-X"), three, outer, :bio, :first, :keep)
  expect outcome.spans == [span(2, 3, "X")]
  expect repairs(outcome) == ["I-X at item 2 became B-X"]
  expect outcome.disputed.is_empty() and outcome.unseen == [1]
}

test "a window's positions count from the first word that's given" {
  text = extents([(0, 3), (4, 7), (8, 11), (12, 15)])
  window = extents([(0, 0), (4, 7), (8, 11), (0, 0)])
  line = tags("O I-PER I-PER O")

  whole = gather(line, text, window, :bio, :first, :keep)
  expect whole.spans == [span(1, 3, "PER")] and whole.unseen == [0, 3]
  expect repairs(whole) == ["I-PER at item 1 became B-PER"]

  own = gather(line, text[1..3], window, :bio, :first, :keep)
  expect own.spans == [span(0, 2, "PER")] and own.unseen.is_empty()
  expect repairs(own) == ["I-PER at item 0 became B-PER"]
  expect whole.doubtful.is_empty() and own.doubtful.is_empty()
}

test "a word that its piece only partly covers is gathered, and isn't listed" {
  expect gather(tags("S-PER"), extents([(0, 8)]), extents([(0, 4)]), :bioes, :all, :keep)
    == Gathered { spans: [span(0, 1, "PER")], repairs: [], disputed: [], unseen: [], doubtful: [] }
}

// Gathers one word from these pieces.
fn gather_word<L: Equal + Copy + Owned>(votes: [Tag<L>], policy: Policy) -> Gathered<L> {
  letters = row(votes.size)
  gather(votes, [Extent { start: 0, end: votes.size }], letters, :bioes, :all, policy)
}

// In BIOES a lone word is only possible as O or S, so a repair shows any other tag that it got.
fn elected(line: Str) -> Text {
  outcome = gather_word(tags(line), :keep)
  if outcome.repairs.first() is some(change) { return "{change.was}" }
  if outcome.spans.first() is some(found) { "S-{found.label}" } else { "O" }
}

test elected {
  "B-A I-B I-B"         => "I-B"
  "O O S-A"             => "O"
  "O S-A"               => "O"
  "S-A O"               => "S-A"
  "I-A I-B I-B I-A"     => "I-A"
  "I-C I-B I-A I-A I-B" => "I-B"
  "O B-A E-A I-B"       => "S-A"
  "I-A S-A I-A"         => "I-A"
  "E-A B-A"             => "I-A"
  "S-A I-A E-B"         => "B-A"
  "B-B I-A S-A"         => "E-A"
}

test "a bad label votes for outside, and disputes its word" {
  nan = Tag<F64>.marked(:single, 0.0 / 0.0)
  one = Tag<F64>.marked(:single, 1.0)
  votes: List<Tag<F64>> = match each(0..4) {
    0 => [nan]
    1 => [nan, one]
    2 => [one, nan, nan]
    else => [one, :outside, nan]
  }

  expect gather_word(votes, each(Policy.all))
    == Gathered { spans: [], repairs: [], disputed: [0], unseen: [] }
}

test "a wrong number of tags is named first, then bad words, and then bad pieces" {
  mode = each(Mode.first, :all)
  nine = tags(predicted)
  (bad_words, bad_pieces) = (words.reversed(), pieces.reversed())
  expect gather(nine[..8], each(words, bad_words), pieces, :bio, mode, :keep) fails WrongCount {
    tags: 8,
    pieces: 9,
  }

  expect gather(nine, words, pieces[..8], :bio, mode, :keep) fails WrongCount { tags: 9, pieces: 8 }
  expect gather(nine, bad_words, bad_pieces, :bio, mode, :keep) fails OutOfOrder {
    side: :source,
    at: 1,
    ..,
  }

  expect gather(nine, words, bad_pieces, :bio, mode, :keep) fails OutOfOrder {
    side: :target,
    at: 2,
    ..,
  }
}
