// Whose piece each one is, and which pieces count. Spreading and gathering both start from this.

part of tagging

// Which of a word's pieces count.
pub type Mode =
  | first  // Only its first.
  | all    // Every one.

// A piece that counts, by its position among all the pieces, and the word that it belongs to.
internal data Counted { at: Size, word: Size }

// Returns the pieces that count, in order. Neither division goes back, so their words are in order
// too, and the pieces of each word stand together.
internal fn align(words: [Extent], pieces: [Extent], mode: Mode) -> List<Counted> fails OutOfOrder {
  claim succeeds == (is_division(words) and is_division(pieces))
  claim if fails first { is_first_bad_extent(first, words, pieces) }
  claim if succeeds { are_counted(result, owners_of(words, pieces, mode)) }
  claim if succeeds {
    holders_of(result) == present(owners_of(words, pieces, mode))
  }

  claim if succeeds {
    every piece in result { piece.word < words.size }
  }

  source = Division(words, :source)
  _ = pieces_of(pieces, :target)  // This checks that they're in order.

  var counted = List<Counted>()
  for at, piece in pieces {
    // The pieces so far have been counted just as they should be.
    invariant is_aligned_up_to(at, counted, words, pieces, mode)

    proof only_the_last_can_be_first(at, counted, words, pieces, mode)
    word = find_owner(piece, source) else continue
    if mode == :all or counted.last()?.word != word { counted.push(Counted { at, word }) }
  }

  proof present_items_are_counted(owners_of(words, pieces, mode), counted)
  counted
}

// Returns the word that shares the most material with the piece, and the earliest on a tie.
fn find_owner(piece: Extent, words: Division) -> Size? {
  claim result == owner_of(piece, words.items)

  low = words.pieces.partition_point(word => word.end <= piece.start)
  high = words.pieces.partition_point(word => word.start < piece.end)

  // Offsets may be any numbers, so the length between two of them may not fit in an Int.
  var owner: Size? = none, most: i128 = 0
  for k in low..high {
    invariant match owner {
      none => most == 0
      some(best) => best < words.items.size
        and most > 0
        and most == material_shared(piece, words.items[best])
        and (every j in k..words.pieces.size { best < words.pieces[j].at })
        and every j in 0..k {
          words.pieces[j].at >= best
            or material_shared(piece, words.items[words.pieces[j].at]) < most
        }
    }

    invariant every j in 0..k {
      material_shared(piece, words.items[words.pieces[j].at]) <= most
    }

    word = words.pieces[k]
    shared = i128(min(word.end, piece.end)) - i128(max(word.start, piece.start))
    if shared > most { (owner, most) = (word.at, shared) }
  }

  proof if owner is some(best) { owner_is_unique(piece, best, words.items) }
  owner
}

// Returns how many of the counted pieces belong to words before this one.
fn count_before(word: Int, counted: [Counted]) -> Int {
  proved require are_in_order(counted)
  claim 0 <= result <= counted.size
  claim every k in 0..counted.size { (k < result) == (counted[k].word < word) }

  counted.partition_point(piece => piece.word < word)
}

// Returns those of the `size` words that are seen, and those that aren't.
fn split_words(size: Size, counted: [Counted]) -> (List<Int>, List<Int>) {
  proved require are_in_order(counted)
  claim result.0 == seen_of(size, holders_of(counted)) and are_rising(result.0, size)
  claim result.1 == unseen_of(size, holders_of(counted))

  var seen = List<Int>(), unseen = List<Int>()
  for word in 0..size {
    has_pieces = count_before(word, counted) < count_before(word + 1, counted)
    prove has_pieces == holders_of(counted).has(word)
    if has_pieces { seen.push(word) } else { unseen.push(word) }
  }

  (seen, unseen)
}
