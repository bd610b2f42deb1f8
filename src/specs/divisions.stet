// Which lists of extents are in order, and what material their items have.

part of tagging

pub spec fn has_material(item: Extent) -> Bool { item.start < item.end }

pub spec fn material_shared(a: Extent, b: Extent) -> Int {
  max(0, min(a.end, b.end) - max(a.start, b.start))
}

// Whether no item is reversed, and those with material never go back.
pub spec fn is_division(items: [Extent]) -> Bool {
  (every item in items { item.start <= item.end }) and every k in 0..items.size {
    every j in 0..k {
      if has_material(items[j]) and has_material(items[k]) {
        items[j].start <= items[k].start and items[j].end <= items[k].end
      }
    }
  }
}

// Whether this names the first item that keeps these from being a division.
pub spec fn is_first_out_of_order(named: OutOfOrder, items: [Extent]) -> Bool {
  0 <= named.at < items.size
    and named.extent == items[named.at]
    and is_division(items[..named.at])
    and not is_division(items[..named.at + 1])
}

// Whether this names the first extent that's out of order in the source, or else in the target.
pub spec fn is_first_bad_extent(named: OutOfOrder, source: [Extent], target: [Extent]) -> Bool {
  match named.side {
    :source => is_first_out_of_order(named, source)
    :target => is_division(source) and is_first_out_of_order(named, target)
  }
}
