// One way of cutting the material into items, and the searches between items and offsets.

part of tagging

// Where an item lies in the material, from `start` up to, but not including, `end`. The unit is the
// caller's: bytes, characters, milliseconds.
pub data Extent { start: Int, end: Int }

Extent is Shown {
  fn text(self) -> Text { "{@start}..{@end}" }
}

pub type Side = source | target

// An extent ends before it starts, or it starts or ends before an earlier one does.
pub data OutOfOrder { side: Side, at: Int, extent: Extent }

OutOfOrder is Shown {
  fn text(self) -> Text {
    "the extent {@extent} of {@side.name} item {@at} is out of order"
  }
}

// An item is solid if it has some material. `at` is its position among all the items.
data SolidItem { at: Size, start: Int, end: Int }

// Returns the solid items. They may leave gaps, and may overlap, as the bytes of one character do.
// An empty item may claim any offset, as [SEP] claims 0..0.
fn solid_items_of(extents: [Extent], side: Side) -> List<SolidItem> fails OutOfOrder {
  // For importers' releases. See src/bounds.stet.
  claim if succeeds { result.all(item => item.at < extents.size) }

  claim succeeds == is_division(extents)
  claim if succeeds { are_solid_items(result, extents) }
  claim if fails first { first.side == side and is_first_out_of_order(first, extents) }

  var solid = List<SolidItem>()
  for at, extent in extents {
    if extent.start == extent.end { continue }

    // The searches below are binary, and would miss an item that's out of order.
    goes_back = solid.last() is some(previous)
      and (extent.start < previous.start or extent.end < previous.end)

    if extent.end < extent.start or goes_back { fail OutOfOrder { side, at, extent } }
    solid.push(SolidItem { at, start: extent.start, end: extent.end })
  }

  solid
}

// The items of a division, and the solid ones among them.
type Division { items: [Extent], solid: List<SolidItem> }
  where solid.all(item => item.at < items.size)
  claim are_solid_items(@solid, @items)

fn Division.new(items: [Extent], side: Side) -> Division fails OutOfOrder {
  Division { items, solid: solid_items_of(items, side) }
}

// A run of items that starts and ends with some material, and the extent of that run.
data Stretch { start: Int, end: Int, extent: Extent }

// Returns the stretch of `solid[low..high]`, or none if that has no items.
fn stretch_of(solid: [SolidItem], low: Int, high: Int) -> Stretch? {
  require low >= 0, high <= solid.size

  if low >= high { return none }
  first = solid[low]
  last = solid[high - 1]
  Stretch {
    start: first.at,
    end: last.at + 1,
    extent: Extent { start: first.start, end: last.end },
  }
}

// The extent of a span's solid items, and the part of it that no other item shares. If others share
// all of it, `unshared` is empty or reversed.
data Footprint { extent: Extent, unshared: Extent }

// Returns where the span's solid items lie, or none if it has none.
fn locate<L: Owned>(span: Span<L>, source: Division) -> Footprint? {
  require 0 <= span.start <= span.end <= source.items.size
  claim result?.extent == material_of(span, source.items)
  claim result?.unshared == unshared_of(span, source.items)

  low = source.solid.partition_point(item => item.at < span.start)
  high = source.solid.partition_point(item => item.at < span.end)
  extent = try stretch_of(source.solid, low, high)?.extent

  var unshared = extent
  if low > 0 {
    unshared.start = max(extent.start, source.solid[low - 1].end)
  }

  if high < source.solid.size { unshared.end = min(extent.end, source.solid[high].start) }
  Footprint { extent, unshared }
}

// The items that share some material with the extent.
fn overlapping(extent: Extent, target: Division) -> Stretch? {
  claim is_taken(result, extent, target.items, :expand)

  low = target.solid.partition_point(item => item.end <= extent.start)
  high = target.solid.partition_point(item => item.start < extent.end)
  stretch_of(target.solid, low, high)
}

// The solid items that lie wholly within the extent.
fn contained(extent: Extent, target: Division) -> Stretch? {
  claim is_taken(result, extent, target.items, :shrink)

  low = target.solid.partition_point(item => item.start < extent.start)
  high = target.solid.partition_point(item => item.end <= extent.end)
  stretch_of(target.solid, low, high)
}
