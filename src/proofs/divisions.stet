// How the solid items, and what a search of them finds, relate to all the items.

part of tagging

// Whether `solid` has just the items that have material, in order.
spec fn are_solid_items(solid: [SolidItem], items: [Extent]) -> Bool {
  (every each in solid {
    0 <= each.at < items.size
      and each.start < each.end
      and items[each.at].start == each.start
      and items[each.at].end == each.end
  })
    and (every k in 0..solid.size {
      every j in 0..k {
        solid[j].at < solid[k].at
          and solid[j].start <= solid[k].start
          and solid[j].end <= solid[k].end
      }
    })
    and every at in 0..items.size {
      not has_material(items[at]) or any each in solid { each.at == at }
    }
}

// Whether the stretch goes from the first item that the policy takes to the last.
spec fn is_taken(stretch: Stretch?, material: Extent?, target: [Extent], edges: Edges) -> Bool {
  stretch?.extent == taken_extent(material, target, edges)
    and taken(material, target, edges) == stretch.map(items => (items.start, items.end - 1))
}
