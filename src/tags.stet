// The tag on one item, and its usual spelling, as in "B-PER".

part of tagging

// Where an item stands in its span. A convention says which marks are used, and when.
pub type Mark = begin | inside | end | single

fn Mark.marks_start(self) -> Bool { self is :begin | :single }
fn Mark.marks_end(self) -> Bool { self is :end | :single }

table mark_for(marks_start: Bool, marks_end: Bool) -> Mark {
  true  | true  => :single
  true  | false => :begin
  false | true  => :end
  false | false => :inside
}

// An item is outside every span, or has a mark and its span's label.
pub type Tag<L: Owned> = outside | marked(Mark, L)

// Whether a label equals itself. If it doesn't, as NaN doesn't, no tag could continue its span.
fn is_label<L: Equal + Owned>(label: L) -> Bool { label == label }

// The letters for begin, inside, end and single. They're one convention's marks, spelled three
// ways.
pub type Letters = bioes | bilou | bmes

table letter(mark: Mark, letters: Letters) -> Str {
  :begin  | _      => "B"
  :inside | :bmes  => "M"
  :inside | _      => "I"
  :end    | :bilou => "L"
  :end    | _      => "E"
  :single | :bilou => "U"
  :single | _      => "S"
}

table mark_of(text: Str) -> Mark? {
  "B"        => :begin
  "I" or "M" => :inside
  "E" or "L" => :end
  "S" or "U" => :single
  else       => none
}

// The text at position `at` isn't a tag.
pub data NotATag { at: Int, text: Text }

NotATag is Shown {
  fn text(self) -> Text {
    shown = @text.replace("\r", `\r`).replace("\n", `\n`)
    "item {@at} has \"{shown}\", which isn't a tag such as O or B-PER"
  }
}

// Reads "O", or a letter, a hyphen and a label, in any of the three spellings. A letter alone, as
// word segmenters write it, has the empty label. A text with a line end in it isn't a tag, or a
// line's last tag could get a label of its own.
pub fn parse_tag(text: Str) -> Tag<Text>? {
  if text.has('\r') or text.has('\n') { return none }
  if text == "O" { return :outside }
  (prefix, label) = text.cut('-')
  if label == "" { return none }  // "B-" has probably lost its label.
  :marked(try mark_of(prefix), label else "")
}

// Reads a tag for each item, and fails at the first text that isn't one.
pub fn parse_tags(texts: [Str]) -> List<Tag<Text>> fails NotATag {
  claim succeeds == every text in texts { parse_tag(text) is not none }
  claim if succeeds {
    result.size == texts.size and every at, text in texts { parse_tag(text) == result[at] }
  }

  claim if fails first {
    texts.find_where(text => parse_tag(text) is none) == first.at and first.text == texts[first.at]
  }

  var tags = List<Tag<Text>>()
  for at, text in texts { tags.push(parse_tag(text) else fail NotATag { at, text }) }
  tags
}

// Writes the tag as `parse_tag` reads it, unless its label has a line end.
pub fn Tag.spelled<L: Shown + Owned>(self, letters: Letters = :bioes) -> Text {
  :marked(mark, label) = self else return "O"
  name = "{label}"
  if name.is_empty() { letter(mark, letters) } else { "{letter(mark, letters)}-{name}" }
}

Tag<L: Shown + Owned> is Shown {
  fn text(self) -> Text { @spelled() }
}
