// Whose piece each one should be. These definitions compare every piece with every word.

part of tagging

// Whether the word shares some of the piece, more than any earlier word, and no less than any
// other.
pub spec fn belongs_to(piece: Extent, word: Int, words: [Extent]) -> Bool {
  0 <= word < words.size
    and material_shared(piece, words[word]) > 0
    and every other in 0..words.size {
      if other < word {
        material_shared(piece, words[other]) < material_shared(piece, words[word])
      } else {
        material_shared(piece, words[other]) <= material_shared(piece, words[word])
      }
    }
}

pub spec fn owner_of(piece: Extent, words: [Extent]) -> Int? {
  range_list(0, words.size).find_where(word => belongs_to(piece, word, words))
}

// The word for which the piece at `at` counts, or none if it doesn't count.
pub spec fn counts_for(at: Int, words: [Extent], pieces: [Extent], mode: Mode) -> Int? {
  word = try owner_of(try pieces.get(at), words)
  is_first = every earlier in 0..at { owner_of(pieces[earlier], words) != word }
  if mode == :all or is_first { word } else { none }
}

// For each piece, the word for which it counts.
pub spec fn owners_of(words: [Extent], pieces: [Extent], mode: Mode) -> [Int?] {
  range_list(0, pieces.size).map(at => counts_for(at, words, pieces, mode))
}

// The items that aren't none, such as the tags that aren't masked.
pub spec fn present<T: Exact>(items: [T?]) -> [T] { items.filter_map(item => item) }

// A word is seen if it's among the `holders`, which are the words of the pieces that count.
pub spec fn seen_of(size: Int, holders: [Int]) -> [Int] {
  range_list(0, size).filter(word => holders.has(word))
}

pub spec fn unseen_of(size: Int, holders: [Int]) -> [Int] {
  range_list(0, size).filter(word => not holders.has(word))
}
