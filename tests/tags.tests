import tagging { Letters, NotATag, Tag, parse_tag, parse_tags }

test "the usual spellings are read" {
  expect parse_tag("O") == :outside
  expect parse_tag("B-PER") == :marked(:begin, "PER")
  expect parse_tag(each("I-PER", "M-PER")) == :marked(:inside, "PER")
  expect parse_tag(each("E-PER", "L-PER")) == :marked(:end, "PER")
  expect parse_tag(each("S-PER", "U-PER")) == :marked(:single, "PER")
}

test "a label may have hyphens, or be left out" {
  expect parse_tag("B-ARGM-TMP") == :marked(:begin, "ARGM-TMP")
  expect parse_tag("B") == :marked(:begin, "")
}

test "other text isn't a tag" {
  expect parse_tag(each("", "-", "B-", "O-PER", "PER", "X-PER", "b-PER", "BI-PER", " O")) is none
}

test "a text with a line end in it isn't a tag" {
  expect parse_tag(each("I-PER\r", "B-\r", "B-PER\n", "B-P\rER", "B-PER\r\n", "O\r", "B\n")) is none
  expect parse_tags(["B-PER", "I-PER\r"]) fails NotATag { at: 1, text: "I-PER\r" }
}

test "other whitespace is part of a label" {
  label = each("creative work", " PER", "PER ", "PER\t")
  expect parse_tag("B-{label}") == :marked(:begin, label)
}

test "the first text that isn't a tag is named" {
  expect parse_tags(["O", "B-PER"]) == [:outside, :marked(:begin, "PER")]
  expect parse_tags(["O", "PER", "LOC"]) fails NotATag { at: 1, text: "PER" }
  expect parse_tags("O B-PER".words().list()).size == 2
  texts: List<Text> = ["O", "B-PER"]
  expect parse_tags(texts).size == 2
}

test "a tag is written in the letters that were asked for" {
  tags = parse_tags(["B-X", "I-X", "E-X", "O", "S"])
  expect tags.map(tag => "{tag}").join(" ") == "B-X I-X E-X O S"
  expect tags.map(tag => tag.spelled(:bilou)).join(" ") == "B-X I-X L-X O U"
  expect tags.map(tag => tag.spelled(:bmes)).join(" ") == "B-X M-X E-X O S"
}

test "every tag reads back, unless its label has a line end" (tag: Tag<Text>, letters: Letters) {
  has_line_end = tag is :marked(_, label) and label.bytes.any(byte => byte is '\r' | '\n')
  expect parse_tag(tag.spelled(letters)) == if has_line_end { none } else { tag }
}
