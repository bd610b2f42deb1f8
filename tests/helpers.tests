// Short ways to write tags and spans, and a plain model of the conventions. The model is written
// from their usual definitions, and calls none of the package's conversions.
import tagging { Convention, Extent, Mark, Span, Tag, parse_tags }

pub fn tags(line: Str) -> List<Tag<Text>> {
  parse_tags(line.words().list()) catch e { panic("{e}") }
}

pub fn span(start: Int, end: Int, label: Str) -> Span<Text> { Span { start, end, label } }

pub fn extents(pairs: [(Int, Int)]) -> List<Extent> {
  pairs.map(((start, end)) => Extent { start, end })
}

// A row of `count` items with no gaps, each `width` units wide.
pub fn row(count: Int, width: Int = 1) -> List<Extent> {
  List.filled_by(count, at => Extent { start: at * width, end: (at + 1) * width })
}

// With only two labels, neighbors often share one.
pub type Kind = person | place

pub fn label_of(tag: Tag<Kind>) -> Kind? {
  if tag is :marked(_, label) { label } else { none }
}

// Every list of `size` items, each of which is one of the choices.
pub fn all_lists<T: Copy + Owned>(choices: [T], size: Int) -> List<List<T>> {
  if size == 0 { return [[]] }
  all_lists(choices, size - 1).flat_map(before => choices.map(last => before + [last]))
}

// Every sequence of `size` tags.
pub fn all_sequences(size: Int) -> List<List<Tag<Kind>>> {
  marked = Mark.all.flat_map(mark => Kind.all.map(kind => Tag<Kind>.marked(mark, kind)))
  all_lists([Tag<Kind>.outside] + marked, size)
}

// Every way to lay spans over `size` items without overlaps, each in order.
pub fn all_layouts(size: Int) -> List<List<Span<Kind>>> {
  if size == 0 { return [[]] }
  var layouts = all_layouts(size - 1)
  for start in 0..size {
    for before in all_layouts(start) {
      for label in Kind.all { layouts.push(before + [Span { start, end: size, label }]) }
    }
  }

  layouts
}

// Every division of the offsets 0 to 3 into at most three items, with gaps, overlaps and empty
// items.
pub fn all_divisions() -> List<List<Extent>> {
  choices = extents([(0, 0), (2, 2), (0, 1), (0, 2), (0, 3), (1, 2), (1, 3), (2, 3)])
  divisions = [0, 1, 2, 3].flat_map(size => all_lists(choices, size))
  divisions.filter(division => {
    solid = division.filter(extent => extent.start < extent.end)
    solid.map(extent => extent.start).is_sorted() and solid.map(extent => extent.end).is_sorted()
  })
}

// Each unit of material in the extent.
pub fn units(extent: Extent) -> List<Int> {
  List.filled_by(extent.end - extent.start, step => extent.start + step)
}

// The tags of spans that don't overlap.
pub fn model_tags(spans: [Span<Kind>], size: Int, convention: Convention) -> List<Tag<Kind>> {
  List.filled_by(size, at => {
    own = spans.first_where(each => each.start <= at < each.end) else return Tag<Kind>.outside
    is_first = at == own.start
    is_last = at == own.end - 1
    follows_twin = spans.any(other => other.end == at and other.label == own.label)
    precedes_twin = spans.any(other => other.start == at + 1 and other.label == own.label)
    mark: Mark = match convention {
      :iob1 if follows_twin => :begin
      :ioe1 if precedes_twin => :end
      :bioes if is_first and is_last => :single
      :bio | :bioes if is_first => :begin
      :ioe2 | :bioes if is_last => :end
      else => :inside
    }

    :marked(mark, own.label)
  })
}

// Whether two of the spans touch and have the same label.
pub fn has_twins(spans: [Span<Kind>]) -> Bool {
  spans.any(a => spans.any(b => a.end == b.start and a.label == b.label))
}
