// How the pieces, and what a search of them finds, relate to the items that the claims speak of.

part of tagging

// Whether the pieces are the items that have material, in order.
spec fn are_pieces(pieces: [Piece], items: [Extent]) -> Bool {
  (every piece in pieces {
    0 <= piece.at < items.size
      and piece.start < piece.end
      and items[piece.at].start == piece.start
      and items[piece.at].end == piece.end
  })
    and (every k in 0..pieces.size {
      every j in 0..k {
        pieces[j].at < pieces[k].at
          and pieces[j].start <= pieces[k].start
          and pieces[j].end <= pieces[k].end
      }
    })
    and every at in 0..items.size {
      not has_material(items[at]) or any piece in pieces { piece.at == at }
    }
}

// Whether the stretch goes from the first item that the policy takes to the last.
spec fn is_taken(stretch: Stretch?, material: Extent?, target: [Extent], edges: Edges) -> Bool {
  stretch?.extent == taken_extent(material, target, edges)
    and taken(material, target, edges) == stretch.map(items => (items.start, items.end - 1))
}
