// Renames a million tags by a table of fifty pairs, which should take a few seconds at most.
import tagging { Convention, Span, Tag }
import ./timing { timed }

const tag_count = 1_000_000

fn label(number: Int) -> Text {
  "a long label that differs only in its number, {number.zero_pad(2)}"
}

// Every item is a span of its own, and they take turns to have these two labels.
fn alternating(even: Int, odd: Int, convention: Convention) -> List<Tag<Text>> {
  spans = List.filled_by(tag_count, at => {
    Span { start: at, end: at + 1, label: label(if at % 2 == 0 { even } else { odd }) }
  })

  tagging.encode(spans, tag_count, convention)
}

fn main() {
  // Label 49 has the last pair, and 99 has none, so each search goes through the whole table.
  pairs = List.filled_by(50, number => (label(number), label(99 - number)))
  for convention in Convention.all {
    tags = alternating(49, 99, convention)
    renamed = timed("Renaming {tags.size} tags in {convention.name}", () => {
      tagging.rename(tags, convention, pairs)
    })

    if renamed != alternating(50, 99, convention) { panic("the tags are wrong") }
  }
}
