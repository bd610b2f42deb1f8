// Which tag a word should get. These definitions count every piece's vote afresh.

part of tagging

// The tags on the pieces that count for this word.
pub spec fn votes_for<L: Owned>(word: Int, tags: [Tag<L>], owners: [Int?]) -> [Tag<L>] {
  range_list(0, tags.size)
    .filter(at => owners.get(at) is some(some(owner)) and owner == word)
    .map(at => tags.get(at) else Tag<L>.outside)
}

// The label that a tag votes for, or none for outside.
pub spec fn choice_of<L: Owned>(vote: Tag<L>) -> L? {
  if vote is :marked(_, label) { label } else { none }
}

pub spec fn support_of<L: Equal + Owned>(vote: Tag<L>, votes: [Tag<L>]) -> Int {
  votes.count(other => choice_of(other) == choice_of(vote))
}

// Whether no choice has more votes than this one's.
pub spec fn is_leading<L: Equal + Owned>(vote: Tag<L>, votes: [Tag<L>]) -> Bool {
  every other in votes { support_of(other, votes) <= support_of(vote, votes) }
}

// The tag of a word whose counted pieces have these.
pub spec fn elected<L: Equal + Owned>(votes: [Tag<L>]) -> Tag<L> {
  first = votes.first_where(vote => is_leading(vote, votes)) else return :outside
  :marked(opening, label) = first else return :outside
  last = votes.last_where(vote => choice_of(vote) == label)
  match (opening, last) {
    (:begin | :single, some(:marked(:end | :single, _))) => :marked(:single, label)
    (:begin | :single, _) => :marked(:begin, label)
    (_, some(:marked(:end | :single, _))) => :marked(:end, label)
    else => :marked(:inside, label)
  }
}

// Whether they all have one choice, and mark no start after the first, and no end before the last.
pub spec fn is_unanimous<L: Equal + Owned>(votes: [Tag<L>]) -> Bool {
  every at, vote in votes {
    choice_of(vote) == choice_of(votes[0])
      and (at == 0 or vote is not :marked(:begin | :single, _))
      and (at == votes.size - 1 or vote is not :marked(:end | :single, _))
  }
}

// Whether `gathered` has the spans and the repairs that `repaired` has over the seen words.
pub spec fn is_renumbered<L: Equal + Owned>(
  gathered: Gathered<L>,
  repaired: Repaired<L>,
  seen: [Int],
) -> Bool {
  gathered.spans.size == repaired.spans.size
    and (every k, span in repaired.spans {
      seen.get(span.start) == gathered.spans[k].start
        and seen.get(span.end - 1) == gathered.spans[k].end - 1
        and span.label == gathered.spans[k].label
    })
    and gathered.repairs.size == repaired.repairs.size
    and every k, change in repaired.repairs {
      seen.get(change.at) == gathered.repairs[k].at
        and change.was == gathered.repairs[k].was
        and change.now == gathered.repairs[k].now
    }
}
