// One way of cutting the material into items, and the searches between items and offsets.

part of tagging

// Where an item lies in the material, from `start` up to, but not including, `end`. The unit is the
// caller's: bytes, characters, milliseconds.
pub data Extent { start: Int, end: Int }

Extent is Shown {
  fn text(self) -> Text { "{@start}..{@end}" }
}

pub type Side = source | target

// An extent ends before it starts, or it starts or ends before an earlier one does.
pub data OutOfOrder { side: Side, at: Int, extent: Extent }

OutOfOrder is Shown {
  fn text(self) -> Text {
    "the extent {@extent} of {@side.name} item {@at} is out of order"
  }
}

// An item that has some material, and its position among all the items.
data Piece { at: Int, start: Int, end: Int }

// Returns the items that have material. An empty one may claim any offset, as [SEP] claims 0..0.
// The others may leave gaps, and may overlap, as the bytes of one character do.
fn pieces_of(extents: [Extent], side: Side) -> List<Piece> fails OutOfOrder {
  var pieces = List<Piece>()
  for at, extent in extents {
    if extent.start == extent.end { continue }

    // The searches below are binary, and would miss a piece that's out of order.
    goes_back = pieces.last() is some(previous)
      and (extent.start < previous.start or extent.end < previous.end)

    if extent.end < extent.start or goes_back { fail OutOfOrder { side, at, extent } }
    pieces.push(Piece { at, start: extent.start, end: extent.end })
  }

  pieces
}

// A run of items that starts and ends with some material, and the extent of that run.
data Stretch { start: Int, end: Int, extent: Extent }

// Returns the stretch of `pieces[low..high]`, or none if that has no pieces.
fn stretch_of(pieces: [Piece], low: Int, high: Int) -> Stretch? {
  if low >= high { return none }
  first = pieces[low]
  last = pieces[high - 1]
  Stretch {
    start: first.at,
    end: last.at + 1,
    extent: Extent { start: first.start, end: last.end },
  }
}

// The pieces among the items from `start` up to `end`.
fn among(pieces: [Piece], start: Int, end: Int) -> Stretch? {
  low = pieces.partition_point(piece => piece.at < start)
  high = pieces.partition_point(piece => piece.at < end)
  stretch_of(pieces, low, high)
}

// The pieces that share some material with the extent.
fn overlapping(pieces: [Piece], extent: Extent) -> Stretch? {
  low = pieces.partition_point(piece => piece.end <= extent.start)
  high = pieces.partition_point(piece => piece.start < extent.end)
  stretch_of(pieces, low, high)
}

// The pieces that lie wholly within the extent.
fn contained(pieces: [Piece], extent: Extent) -> Stretch? {
  low = pieces.partition_point(piece => piece.start < extent.start)
  high = pieces.partition_point(piece => piece.end <= extent.end)
  stretch_of(pieces, low, high)
}
