// Renames a million tags by a table of fifty pairs, which should take a few seconds at most.
import tagging { Convention, Span, Tag }

const tag_count = 1_000_000
const time_limit = 5s

fn label(number: Int) -> Text {
  "a long label that differs only in its number, {number.zero_pad(2)}"
}

// Every item is a span of its own, and they take turns to have these two labels.
fn alternating(even: Int, odd: Int, convention: Convention) -> List<Tag<Text>> {
  spans = List.filled_by(tag_count, at => {
    Span { start: at, end: at + 1, label: label(if at % 2 == 0 { even } else { odd }) }
  })

  tagging.encode(spans, tag_count, convention)
}

fn main() {
  // Label 49 has the last pair, and 99 has none, so each search goes through the whole table.
  pairs = List.filled_by(50, number => (label(number), label(99 - number)))
  for convention in Convention.all {
    tags = alternating(49, 99, convention)
    began = Clock.monotonic()
    renamed = tagging.rename(tags, convention, pairs)
    took = Clock.monotonic() - began

    Console.print("In {convention.name}, {tags.size} tags were renamed in {took}.")
    if renamed != alternating(50, 99, convention) { panic("the tags are wrong") }
    if took > time_limit { panic("that's over {time_limit}") }
  }
}
