// How the counted pieces relate to the owners that the claims speak of.

part of tagging

spec fn are_in_order(counted: [AlignedPiece]) -> Bool {
  every k in 0..counted.size {
    every j in 0..k {
      counted[j].at < counted[k].at and counted[j].word <= counted[k].word
    }
  }
}

spec fn holders_of(counted: [AlignedPiece]) -> [Int] { counted.map(piece => Int(piece.word)) }

// Whether these are just the pieces that have an owner, in order.
spec fn are_counted(counted: [AlignedPiece], owners: [Int?]) -> Bool {
  are_in_order(counted)
    and (every piece in counted { piece.at < owners.size and owners[piece.at] == piece.word })
    and every at in 0..owners.size {
      owners[at] is none or any piece in counted { piece.at == at }
    }
}

// A piece has only one owner.
proof fn owner_is_unique(piece: Extent, word: Int, words: [Extent]) {
  claim (owner_of(piece, words) == word) == belongs_to(piece, word, words)
}

// If a piece shares more with a later word than with an earlier one, so does every later piece.
proof fn owners_never_go_back(a: Extent, b: Extent, words: [Extent]) {
  require is_division(words), a.start <= b.start, a.end <= b.end
  claim if owner_of(a, words) is some(first) and owner_of(b, words) is some(second) {
    first <= second
  }
}

// Whether these are the pieces that belong to a word among the first `done`.
spec fn is_aligned_up_to(
  done: Int,
  aligned: [AlignedPiece],
  words: [Extent],
  pieces: [Extent],
) -> Bool {
  0 <= done <= pieces.size
    and are_in_order(aligned)
    and (every piece in aligned {
      piece.at < done and owner_of(pieces[piece.at], words) == piece.word
    })
    and every at in 0..done {
      owner_of(pieces[at], words) is none or any piece in aligned { piece.at == at }
    }
}

// Whether these are the pieces that count among the first `done` aligned ones, and the last of
// them has the word that was reached.
spec fn is_counted_up_to(
  done: Int,
  counted: [AlignedPiece],
  aligned: [AlignedPiece],
  owners: [Int?],
) -> Bool {
  0 <= done <= aligned.size
    and are_in_order(counted)
    and counted.last()?.word == aligned[..done].last()?.word
    and (every piece in counted {
      aligned[..done].has(piece) and owners.get(piece.at) is some(some(word)) and word == piece.word
    })
    and every piece in aligned[..done] { owners.get(piece.at) is some(none) or counted.has(piece) }
}

// Since the owners are in order, the aligned piece before tells whether a word has had one yet.
proof fn only_the_last_can_be_first(
  k: Int,
  aligned: [AlignedPiece],
  words: [Extent],
  pieces: [Extent],
  mode: Mode,
) {
  require are_counted(aligned, owners_of(words, pieces, :all)), 0 <= k < aligned.size

  spec piece = aligned[k]
  spec counts = mode == :all or k == 0 or aligned[k - 1].word != piece.word
  claim owners_of(words, pieces, mode)[piece.at]
    == if counts { some(Int(piece.word)) } else { none }
}

// A list that has items just at the counted pieces' positions has them in the same order.
proof fn present_items_are_counted<T: Exact>(items: [T?], counted: [AlignedPiece]) {
  require are_in_order(counted)
  require every piece in counted { piece.at < items.size and items[piece.at] is not none }
  require every at in 0..items.size {
    items[at] is none or any piece in counted { piece.at == at }
  }

  decreases items.size
  claim present(items).size == counted.size
  claim every k in 0..counted.size { identical(items[counted[k].at], some(present(items)[k])) }

  if items.size > 0 {
    earlier = items[..items.size - 1]
    if items[items.size - 1] is none {
      present_items_are_counted(earlier, counted)
    } else {
      present_items_are_counted(earlier, counted[..counted.size - 1])
    }
  }
}

// If a word has any piece, its first counts in both modes.
internal proof fn first_piece_counts(word: Int, words: [Extent], pieces: [Extent], mode: Mode) {
  spec owners = owners_of(words, pieces, mode)
  claim present(owners).has(word) == any piece in pieces { belongs_to(piece, word, words) }

  prove every piece in pieces {
    (owner_of(piece, words) == word) == belongs_to(piece, word, words)
  }

  if pieces.find_where(piece => owner_of(piece, words) == word) is some(at) {
    prove owners[at] == word
  }
}

// Whether the word's counted pieces are those from `low` up to `high`.
spec fn is_block(low: Int, high: Int, word: Int, counted: [AlignedPiece]) -> Bool {
  0 <= low <= high <= counted.size and every k in 0..counted.size {
    (k < low) == (counted[k].word < word) and (k < high) == (counted[k].word <= word)
  }
}

spec fn words_of(blocks: [Block]) -> [Int] { blocks.map(block => Int(block.word)) }
