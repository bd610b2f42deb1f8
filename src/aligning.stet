// Whose piece each one is, and which pieces count. Spreading and gathering both start from this.

part of tagging

// Which of a word's pieces count.
pub type Mode =
  | first  // Only its first.
  | all    // Every one.

// A piece that belongs to a word, by their positions among all the pieces and all the words.
internal data AlignedPiece { at: Size, word: Size }

// The words, the pieces, and each piece that belongs to a word. Neither division goes back, so the
// aligned pieces' words are in order too, and the pieces of each word stand together.
internal type Alignment {
  word_division: Division,
  piece_division: Division,
  aligned: List<AlignedPiece>,
} where pieces_in_bounds(aligned, piece_division.items.size)
  claim are_counted(@aligned, owners_of(@word_division.items, @piece_division.items, :all))

fn Alignment.words(self) -> [Extent] { @word_division.items }
fn Alignment.pieces(self) -> [Extent] { @piece_division.items }

// Checks that the words and the pieces are in order, and finds whose piece each one is.
internal fn align(words: [Extent], pieces: [Extent]) -> Alignment fails OutOfOrder {
  // For importers' releases. See src/bounds.stet.
  claim if succeeds { result.words().size == words.size }
  claim if succeeds { result.pieces().size == pieces.size }

  claim succeeds == (is_division(words) and is_division(pieces))
  claim if fails first { is_first_bad_extent(first, words, pieces) }
  claim if succeeds { result.words() == words and result.pieces() == pieces }

  word_division = Division(words, :source)
  piece_division = Division(pieces, :target)

  // An empty piece shares no material with any word.
  var aligned = List<AlignedPiece>()
  aligned.reserve(piece_division.solid.size)
  for done, piece in piece_division.solid {
    spec reached = if done == 0 { 0 } else { piece_division.solid[done - 1].at + 1 }

    // The pieces so far have been given to their words.
    invariant is_aligned_up_to(reached, aligned, words, pieces)

    proof if aligned.last() is some(last) {
      owners_never_go_back(pieces[last.at], pieces[piece.at], words)
    }

    word = find_owner(Extent { start: piece.start, end: piece.end }, word_division) else continue
    aligned.push(AlignedPiece { at: piece.at, word })
  }

  Alignment { word_division, piece_division, aligned }
}

// Returns the pieces that count, in order.
internal fn Alignment.counted(self, mode: Mode) -> List<AlignedPiece> {
  // For importers' releases. See src/bounds.stet.
  claim pieces_in_bounds(result, @pieces().size)

  spec owners = owners_of(@words(), @pieces(), mode)
  claim are_counted(result, owners)
  claim holders_of(result) == present(owners)

  var counted = List<AlignedPiece>()
  counted.reserve(@aligned.size)
  for done, piece in @aligned {
    // The aligned pieces so far have been counted just as they should be.
    invariant is_counted_up_to(done, counted, @aligned, owners)

    proof only_the_last_can_be_first(done, @aligned, @words(), @pieces(), mode)
    if mode == :all or counted.last()?.word != piece.word { counted.push(piece) }
  }

  proof present_items_are_counted(owners, counted)
  counted
}

// Returns the word that shares the most material with the piece, and the earliest on a tie.
fn find_owner(piece: Extent, word_division: Division) -> Size? {
  spec words = word_division.items
  claim result == owner_of(piece, words)

  solid_words = word_division.solid
  low = solid_words.partition_point(word => word.end <= piece.start)

  // Offsets may be any numbers, so the length between two of them may not fit in an Int.
  var owner: Size? = none, most: i128 = 0
  for k in low..solid_words.size {
    invariant match owner {
      none => most == 0
      some(best) => best < words.size
        and most > 0
        and most == material_shared(piece, words[best])
        and (every j in k..solid_words.size { best < solid_words[j].at })
        and every j in 0..k {
          solid_words[j].at >= best or material_shared(piece, words[solid_words[j].at]) < most
        }
    }

    invariant every j in 0..k { material_shared(piece, words[solid_words[j].at]) <= most }

    word = solid_words[k]
    if word.start >= piece.end { break }
    shared = i128(min(word.end, piece.end)) - i128(max(word.start, piece.start))
    if shared > most { (owner, most) = (word.at, shared) }
  }

  proof if owner is some(best) { owner_is_unique(piece, best, words) }
  owner
}

// Returns how many of these pieces belong to words before this one.
fn count_before(word: Int, counted: [AlignedPiece]) -> Int {
  // For importers' releases. See src/bounds.stet.
  claim 0 <= result <= counted.size

  claim if are_in_order(counted) {
    every k in 0..counted.size { (k < result) == (counted[k].word < word) }
  }

  counted.partition_point(piece => piece.word < word)
}

// A seen word, whose pieces are the counted ones from `low` up to `high`.
data Block { word: Size, low: Size, high: Size } where low < high

// Returns those of the `size` words that are seen, and those that aren't.
fn split_words(size: Size, counted: [AlignedPiece]) -> (List<Block>, List<Int>) {
  // For importers' releases. See src/bounds.stet.
  claim result.0.all(block => block.word < size and block.high <= counted.size)
  claim positions_in_bounds(result.1, size)
  claim every k in 0..result.0.size {
    every j in 0..k { result.0[j].word < result.0[k].word }
  }

  claim if are_in_order(counted) {
    words_of(result.0) == seen_of(size, holders_of(counted))
      and result.1 == unseen_of(size, holders_of(counted))
      and every block in result.0 { is_block(block.low, block.high, block.word, counted) }
  }

  var seen = List<Block>(), unseen = List<Int>()
  for word in 0..size {
    low = count_before(word, counted)
    high = count_before(word + 1, counted)
    prove if are_in_order(counted) { (low < high) == holders_of(counted).has(word) }
    if low < high { seen.push(Block { word, low, high }) } else { unseen.push(word) }
  }

  (seen, unseen)
}
