// A message is often all that a user sees of a failure, so each has to name the right things.
import tagging { Convention, Extent, Span, Tag, carry, decode, encode, gather, parse_tags, spread }
import ./helpers { span, tags }

fn decoding_failure(line: Str, convention: Convention) -> Text? {
  _ = decode(tags(line), convention) catch e { return "{e}" }
  none
}

test "each fault has its own message" {
  expect decoding_failure("O S-PER", :bio)
    == "S-PER at item 1 has a mark that this convention doesn't use"
  expect decoding_failure("O E-PER", :bioes) == "E-PER at item 1 continues a span that wasn't begun"
  expect decoding_failure("O B-PER", :bioes) == "B-PER at item 1 leaves its span unfinished"
  expect decoding_failure("O B-PER", :iob1)
    == "B-PER at item 1 marks an edge that touches no span with the same label"
}

fn encoding_failure(spans: [Span<Text>]) -> Text? {
  _ = encode(spans, 3, :io) catch e { return "{e}" }
  none
}

test "a failure to encode names the span" {
  first = span(0, 2, "PER")
  expect encoding_failure([first, span(2, 2, "LOC")]) == "the span LOC 2..2 has no items to tag"
  expect encoding_failure([first, span(1, 3, "LOC")]) == "the span LOC 1..3 overlaps PER 0..2"
  expect encoding_failure([first, span(2, 3, "PER")])
    == "the span PER 2..3 can't be told apart from PER 0..2"
  expect encoding_failure([first, span(2, 5, "LOC")]) == "the span 2..5 isn't a range within 0..3"
}

test "a bad label is shown" {
  nan = 0.0 / 0.0
  loss = { "{encode([Span { start: 0, end: 1, label: nan }], 1, :bio)}" } catch e { "{e}" }
  expect loss == "the span NaN 0..1 has a label that doesn't equal itself"
  fault = { "{decode([Tag<F64>.marked(:begin, nan)], :bio)}" } catch e { "{e}" }
  expect fault == "B-NaN at item 0 has a label that doesn't equal itself"
}

const halves = [Extent { start: 0, end: 4 }, Extent { start: 4, end: 9 }]
const whole = [Extent { start: 0, end: 9 }]

fn carrying_failure(second: Span<Text>, source: [Extent], target: [Extent]) -> Text? {
  _ = carry([span(0, 2, "ALL"), second], source, target, :refuse) catch e { return "{e}" }
  none
}

test "a failure to carry names the span or the item" {
  half = span(1, 2, "HALF")
  expect carrying_failure(half, halves, whole)
    == "span 1 at 4..9 doesn't match the edges of the target's items"
  expect carrying_failure(span(1, 1, "GAP"), halves, whole) == "span 1 has no material to carry"
  expect carrying_failure(half, halves.reversed(), whole)
    == "the extent 0..4 of source item 1 is out of order"
  expect carrying_failure(half, halves, halves.reversed())
    == "the extent 0..4 of target item 1 is out of order"
}

test "a span with no material says why it was dropped" {
  expect carry([span(1, 1, "GAP")], halves, whole, :expand).adjustments.map(each => "{each}")
    == ["span 0 had no material, and was dropped"]
}

test "a span that's listed and keeps its extent says why" {
  bytes = [whole[0], whole[0]]
  expect carry([span(0, 1, "BYTE")], bytes, whole, :expand).adjustments.map(each => "{each}")
    == ["span 0 at 0..9 has an edge where items overlap"]
}

test "a span that's spread says what it keeps" {
  spans = [span(0, 2, "ALL"), span(2, 3, "END")]
  words = halves[..] + [Extent { start: 9, end: 10 }]
  expect spread(spans, words, whole, :bio, :all).trims.map(each => "{each}")
    == ["span 0 was trimmed to ALL 1..2", "span 1 had no word with a piece, and was dropped"]
}

test "a wrong number of tags gives both numbers" {
  message = {
    "{gather(tags("O"), whole, halves, :bio, :all, :keep).spans}"
  } catch e {
    "{e}"
  }

  expect message == "got 1 tag for 2 pieces"
}

test "a text that isn't a tag is quoted" {
  message = { "{parse_tags(["O", "PER"]).size}" } catch e { "{e}" }
  expect message == `item 1 has "PER", which isn't a tag such as O or B-PER`
}

test "line ends in a text that isn't a tag are shown" {
  (text, shown) = each(("I-PER\r", `I-PER\r`), ("\nB-\r\n\r", `\nB-\r\n\r`))
  message = { "{parse_tags(["B-PER", text]).size}" } catch e { "{e}" }
  expect message == "item 1 has \"{shown}\", which isn't a tag such as O or B-PER"
}
