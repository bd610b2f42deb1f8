// Renames a million tags by a table of a million pairs, which should take a few seconds at most.
import tagging { Convention, LabelTable, Span, Tag }
import ./timing { timed }

const count = 1_000_000

// A span of `length` items starts every `step` items, and its label is the prefix and its start.
fn tags_of(prefix: Str, length: Int, step: Int, convention: Convention) -> List<Tag<Text>> {
  spans = List.filled_by(count / step, k => {
    Span { start: k * step, end: k * step + length, label: "{prefix}{k * step}" }
  })

  tagging.encode(spans, count, convention)
}

fn expect_renamed(
  tags: [Tag<Text>],
  convention: Convention,
  pairs: [(Text, Text)],
  expected: [Tag<Text>],
) {
  renamed = timed("Making a table and renaming {tags.size} tags in {convention.name}", () => {
    tagging.rename_by_table(tags, convention, LabelTable(pairs))
  })

  if renamed != expected { panic("the tags are wrong") }
}

fn main() {
  var pairs: List<(Text, Text)> = List.filled_by(count, n => ("Q{n}", "R{n}"))
  pairs.push(("Q0", "X"))  // Only a label's first pair is used.
  expect_renamed(tags_of("Q", 2, 5, :bio), :bio, pairs, tags_of("R", 2, 5, :bio))

  // Every item is a span with a label of its own, and either the table has them all, or none.
  for convention in Convention.all {
    expect_renamed(
      tags_of("Q", 1, 1, convention),
      convention,
      pairs,
      tags_of("R", 1, 1, convention),
    )
  }

  unlisted = tags_of("P", 1, 1, :bio)
  expect_renamed(unlisted, :bio, pairs, unlisted)
}
