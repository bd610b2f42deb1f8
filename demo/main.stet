// Takes a tagger's flawed output for some words, and turns it into tags for a model's word pieces.
import tagging { Extent }

const sentence = "Ada Lovelace left Londontown"

// A tokenizer would give these offsets. Here each part is searched for after the one before it.
fn extents_of(parts: [Str]) -> List<Extent> {
  var extents = List<Extent>(), end = 0
  for part in parts {
    start = end + (sentence[end..].find_bytes(part) else panic("{part} isn't in the sentence"))
    end = start + part.size
    extents.push(Extent { start, end })
  }

  extents
}

fn main() {
  words = ["Ada", "Lovelace", "left", "London", "town"]
  pieces = ["Ada", "Love", "lace", "left", "Lon", "dontown"]
  tags = tagging.parse_tags(["B-PER", "I-PER", "O", "I-LOC", "O"])

  _ = tagging.decode(tags, :bio) catch e { Console.print("Impossible: {e}") }

  repaired = tagging.repair(tags, :bio, :keep)
  for repair in repaired.repairs { Console.print("Repaired: {repair}") }
  for span in repaired.spans { Console.print("Found {span}: {span.of(words).join(" ")}") }

  carried = tagging.carry(repaired.spans, extents_of(words), extents_of(pieces), :expand)
  for adjustment in carried.adjustments { Console.print("Adjusted: {adjustment}") }

  for at, tag in tagging.encode(carried.spans, pieces.size, :bioes) {
    Console.print("{pieces[at].pad_end(8)}{tag}")
  }
}
