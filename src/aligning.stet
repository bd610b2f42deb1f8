// Whose piece each one is, and which pieces count. Spreading and gathering both start from this.

part of tagging

// Which of a word's pieces count.
pub type Mode =
  | first  // Only its first.
  | all    // Every one.

// A piece that counts, by its position among all the pieces, and the word that it belongs to.
data Counted { at: Size, word: Size }

// Returns the pieces that count, in order. Neither division goes back, so their words are in order
// too, and the pieces of each word stand together.
fn align(words: [Extent], pieces: [Extent], mode: Mode) -> List<Counted> fails OutOfOrder {
  source = Division(words, :source)
  target = Division(pieces, :target)

  var counted = List<Counted>()
  for piece in target.pieces {
    word = find_owner(pieces[piece.at], source) else continue
    if mode == :all or counted.last()?.word != word { counted.push(Counted { at: piece.at, word }) }
  }

  counted
}

// Returns the word that shares the most material with the piece, and the earliest on a tie.
fn find_owner(piece: Extent, words: Division) -> Size? {
  low = words.pieces.partition_point(word => word.end <= piece.start)
  high = words.pieces.partition_point(word => word.start < piece.end)

  // Offsets may be any numbers, so the length between two of them may not fit in an Int.
  var owner: Size? = none, most: i128 = 0
  for k in low..high {
    word = words.pieces[k]
    shared = i128(min(word.end, piece.end)) - i128(max(word.start, piece.start))
    if shared > most { (owner, most) = (word.at, shared) }
  }

  owner
}

// Returns how many of the counted pieces belong to words before this one.
fn count_before(word: Int, counted: [Counted]) -> Int {
  counted.partition_point(piece => piece.word < word)
}

// Returns those of the `size` words that are seen, and those that aren't.
fn split_words(size: Size, counted: [Counted]) -> (List<Int>, List<Int>) {
  var seen = List<Int>(), unseen = List<Int>()
  for word in 0..size {
    has_pieces = count_before(word, counted) < count_before(word + 1, counted)
    if has_pieces { seen.push(word) } else { unseen.push(word) }
  }

  (seen, unseen)
}
