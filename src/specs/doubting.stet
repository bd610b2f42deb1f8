// Which gathered spans should be doubtful. These definitions compare every piece with every word.

part of tagging

// Whether a piece of one of the words from `start` up to `end` shares material with any other word.
pub spec fn leaves_out_a_word(start: Int, end: Int, words: [Extent], pieces: [Extent]) -> Bool {
  any piece in pieces {
    owner_of(piece, words) is some(owner) and start <= owner < end and any other in 0..words.size {
      not (start <= other < end) and material_shared(piece, words[other]) > 0
    }
  }
}

// Whether one of the words from `start` up to `end` has material, and shares none with any piece.
pub spec fn takes_in_a_gap(start: Int, end: Int, words: [Extent], pieces: [Extent]) -> Bool {
  any word in 0..words.size {
    start <= word < end
      and has_material(words[word])
      and every piece in pieces { material_shared(piece, words[word]) == 0 }
  }
}

// The positions of the doubtful spans, in order.
pub spec fn doubtful_of<L: Owned>(spans: [Span<L>], words: [Extent], pieces: [Extent]) -> [Int] {
  range_list(0, spans.size).filter(
    k => spans.get(k) is some(span)
      and (leaves_out_a_word(span.start, span.end, words, pieces)
        or takes_in_a_gap(span.start, span.end, words, pieces))
  )
}
