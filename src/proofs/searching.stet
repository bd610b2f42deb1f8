// Why a binary search of the pieces finds what a look at every item would.

part of tagging

// Whether the pieces are the items that have material, in order.
spec fn are_pieces(pieces: [Piece], items: [Extent]) -> Bool {
  (every piece in pieces {
    0 <= piece.at < items.size
      and piece.start < piece.end
      and items[piece.at].start == piece.start
      and items[piece.at].end == piece.end
  })
    and (every k in 0..pieces.size {
      every j in 0..k {
        pieces[j].at < pieces[k].at
          and pieces[j].start <= pieces[k].start
          and pieces[j].end <= pieces[k].end
      }
    })
    and every at in 0..items.size {
      not has_material(items[at]) or any piece in pieces { piece.at == at }
    }
}

// Whether the stretch goes from the first item that the policy takes to the last.
spec fn is_taken(stretch: Stretch?, material: Extent?, target: [Extent], edges: Edges) -> Bool {
  stretch?.extent == taken_extent(material, target, edges)
    and taken(material, target, edges) == stretch.map(items => (items.start, items.end - 1))
}

proof fn taken_between(
  pieces: [Piece],
  low: Int,
  high: Int,
  extent: Extent,
  target: [Extent],
  edges: Edges,
) {
  require are_pieces(pieces, target), 0 <= low <= pieces.size, 0 <= high <= pieces.size
  require every k in 0..pieces.size {
    takes(edges, target[pieces[k].at], extent) == (low <= k < high)
  }

  claim taken(extent, target, edges)
    == if low < high { some((pieces[low].at, pieces[high - 1].at)) } else { none }

  prove every at in 0..target.size {
    if takes(edges, target[at], extent) {
      low < high and pieces[low].at <= at <= pieces[high - 1].at
    }
  }
}

proof fn material_between<L: Owned>(
  pieces: [Piece],
  low: Int,
  high: Int,
  span: Span<L>,
  source: [Extent],
) {
  require are_pieces(pieces, source), 0 <= low <= pieces.size, 0 <= high <= pieces.size
  require 0 <= span.start <= span.end <= source.size
  require every k in 0..pieces.size { (span.start <= pieces[k].at < span.end) == (low <= k < high) }
  claim material_of(span, source)
    == if low < high {
      some(Extent { start: pieces[low].start, end: pieces[high - 1].end })
    } else {
      none
    }

  items = source[span.start..span.end]
  prove every at in span.start..span.end {
    if has_material(source[at]) { low < high and pieces[low].at <= at <= pieces[high - 1].at }
  }

  prove if low < high {
    has_material(items[pieces[low].at - span.start])
      and has_material(items[pieces[high - 1].at - span.start])
  }
}
