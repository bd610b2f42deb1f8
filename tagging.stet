// Converts between a tag on every item and labeled spans, repairs impossible sequences of tags, and
// carries spans across to a different division of the same material.

pub module

part src/tags, src/conventions, src/decoding

// The items from `start` up to, but not including, `end`.
pub data Span<L> { start: Int, end: Int, label: L }

// Returns the items that the span covers. It has to lie within them.
pub fn Span.of<L, Item>(self, items: [Item]) -> [Item] {
  require 0 <= @start <= @end <= items.size

  items[@start..@end]
}
