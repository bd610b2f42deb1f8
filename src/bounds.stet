// The short claims that an importer's release needs.
//
// An importer's release proves `must not panic` again for its own labels. The claims about labels
// may be false of those, as they are of NaN, or too hard to prove. So every guard here, and any
// index into an answer there, follows from a `require` or a short claim about positions or sizes.
// Those claims come first in their function, under a comment that points here.
//
// Such a claim often looks covered by a stronger one beside it. Don't remove it or merge the two,
// and don't add a `proved require`, which would have a release prove the stronger claims too.
// `stet prove` would still pass here, and only test/release.sh would notice.
//
// These are code and not specs, since a `require` may be tested as the program runs.

part of tagging

// Whether each span has some of the `size` items, and no others.
inline fn spans_in_bounds<L: Owned>(spans: [Span<L>], size: Int) -> Bool {
  spans.all(span => 0 <= span.start < span.end <= size)
}

// The same, but a span may be empty.
inline fn edges_in_bounds<L: Owned>(spans: [Span<L>], size: Int) -> Bool {
  spans.all(span => 0 <= span.start <= span.end <= size)
}

inline fn positions_in_bounds(positions: [Int], size: Int) -> Bool {
  positions.all(at => 0 <= at < size)
}

inline fn pieces_in_bounds(aligned: [AlignedPiece], size: Int) -> Bool {
  aligned.all(piece => piece.at < size)
}

inline fn repairs_in_bounds<L: Owned>(repairs: [Repair<L>], size: Int) -> Bool {
  repairs.all(change => 0 <= change.at < size)
}

inline fn adjustments_in_bounds(adjustments: [Adjustment], size: Int) -> Bool {
  adjustments.all(each => 0 <= each.index < size)
}

inline fn trims_in_bounds<L: Owned>(trims: [Trim<L>], size: Int) -> Bool {
  trims.all(each => 0 <= each.index < size)
}
