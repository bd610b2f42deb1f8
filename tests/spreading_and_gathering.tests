// Compares spreading and gathering with a plain model, which looks at every unit of material. It
// leaves the words' own encoding and repair to the calls that other tests check.
import tagging {
  Convention, Extent, Gathered, Loss, Mark, Mode, Policy, Repair, Span, Spread, Tag, Trim, decode,
  encode, encode_lossy, gather, repair, spread,
}
import ./helpers { Kind, all_divisions, all_layouts, all_sequences, label_of, model_tags, units }

// Some words, the pieces that they were cut into, and which of those count.
data Cut { words: List<Extent>, pieces: List<Extent>, mode: Mode }

fn positions(size: Int) -> List<Int> { List.filled_by(size, at => at) }

// For each piece, the word that it counts for.
fn model_owners(cut: Cut) -> List<Int?> {
  var owners = List<Int?>()
  for piece in cut.pieces {
    shares = cut.words.map(word => units(word).count(unit => units(piece).has(unit)))
    owner = shares.find_where(share => share > 0 and shares.all(other => other <= share))
    owners.push(if cut.mode == :first and owners.has(owner) { none } else { owner })
  }

  owners
}

fn model_kept(span: Span<Kind>, owners: [Int?]) -> Span<Kind>? {
  seen = positions(span.end).filter(word => word >= span.start and owners.has(word))
  Span { start: try seen.first(), end: (try seen.last()) + 1, label: span.label }
}

fn model_spread(spans: [Span<Kind>], cut: Cut, convention: Convention) -> Spread<Kind> {
  _ = encode(spans, cut.words.size, convention)
  owners = model_owners(cut)
  survivors =
    spans.filter(span => model_kept(span, owners) is not none).sorted_by(span => span.start)
  for k in 1..survivors.size {
    (left, right) = (survivors[k - 1], survivors[k])
    is_parted = positions(right.start).any(word => word >= left.end and owners.has(word))
    if convention == :io and left.label == right.label and not is_parted {
      fail Loss { span: right, cause: :merges_with(left) }
    }
  }

  counted = owners.filter_map(owner => owner)
  covers = survivors.map(span => {
    own = positions(counted.size).filter(k => span.start <= counted[k] < span.end)
    Span { start: own[0], end: own[own.size - 1] + 1, label: span.label }
  })

  var tags = model_tags(covers, counted.size, convention).map(tag => some(tag))
  for at, owner in owners {
    if owner is none { tags.insert(at, none) }
  }

  trims =
    List.filled_by(spans.size, index => Trim { index, kept: model_kept(spans[index], owners) })
  Spread {
    tags,
    trims: trims.filter(trim => trim.kept != spans[trim.index]),
    unseen: positions(cut.words.size).filter(word => not owners.has(word)),
  }
}

fn marks_start(tag: Tag<Kind>) -> Bool { tag is :marked(:begin | :single, _) }
fn marks_end(tag: Tag<Kind>) -> Bool { tag is :marked(:end | :single, _) }

fn model_word_tag(votes: [Tag<Kind>]) -> Tag<Kind> {
  labels = votes.map(label_of)
  counts = labels.map(label => labels.count(other => other == label))
  winner = counts.find_where(count => count == counts.max()) else panic("the word has no piece")
  label = labels[winner] else return :outside
  own = votes.filter(vote => label_of(vote) == label)
  mark: Mark = match (marks_start(own[0]), marks_end(own[own.size - 1])) {
    (true, true) => :single
    (true, false) => :begin
    (false, true) => :end
    (false, false) => :inside
  }

  :marked(mark, label)
}

fn model_is_disputed(votes: [Tag<Kind>]) -> Bool {
  votes.any(vote => label_of(vote) != label_of(votes[0]))
    or votes[1..].any(marks_start)
    or votes[..votes.size - 1].any(marks_end)
}

fn model_doubtful(spans: [Span<Kind>], cut: Cut) -> List<Int> {
  owners = model_owners(Cut { ..cut, mode: :all })
  covered = cut.pieces.flat_map(units)
  positions(spans.size).filter(k => {
    own = positions(spans[k].end)[spans[k].start..]
    tagged = positions(owners.size)
      .filter(at => owners[at] is some(word) and own.has(word))
      .flat_map(at => units(cut.pieces[at]))

    positions(cut.words.size).any(word => {
      material = units(cut.words[word])
      if own.has(word) {
        not material.is_empty() and not material.any(unit => covered.has(unit))
      } else {
        material.any(unit => tagged.has(unit))
      }
    })
  })
}

fn model_gather(
  tags: [Tag<Kind>],
  cut: Cut,
  convention: Convention,
  policy: Policy,
) -> Gathered<Kind> {
  owners = model_owners(cut)
  words = positions(cut.words.size)
  votes =
    words.map(word => positions(tags.size).filter(at => owners[at] == word).map(at => tags[at]))
  seen = words.filter(word => owners.has(word))
  repaired = repair(seen.map(word => model_word_tag(votes[word])), convention, policy)
  spans = repaired.spans.map(span => Span {
    ..span,
    start: seen[span.start],
    end: seen[span.end - 1] + 1,
  })

  Gathered {
    spans,
    repairs: repaired.repairs.map(change => Repair { ..change, at: seen[change.at] }),
    disputed: seen.filter(word => model_is_disputed(votes[word])),
    unseen: words.filter(word => not seen.has(word)),
    doubtful: model_doubtful(spans, cut),
  }
}

// Also expects that the unmasked tags are possible, and that the spans come back as listed, with
// `filler` on the masked pieces.
fn expect_spread(spans: [Span<Kind>], cut: Cut, convention: Convention, filler: Tag<Kind>) {
  Cut { words, pieces, mode } = cut
  expected = model_spread(spans, cut, convention) catch e {
    expect spread(spans, words, pieces, convention, mode) fails Loss(loss)
      and e is Loss(first)
      and loss == first
    return
  }

  outcome = spread(spans, words, pieces, convention, mode)
  expect outcome == expected
  expect decode(outcome.tags.filter_map(tag => tag), convention) succeeds

  var listed = spans.map(span => some(span))
  for trim in outcome.trims { listed[trim.index] = trim.kept }
  back = listed.filter_map(span => span).sorted_by(span => span.start)
  doubtful = model_doubtful(back, cut)
  for policy in Policy.all {
    expect gather(outcome.tags.map(tag => tag else filler), words, pieces, convention, mode, policy)
      == Gathered { spans: back, repairs: [], disputed: [], unseen: outcome.unseen, doubtful }
  }
}

// Also expects that the spans can be encoded, and start and end on seen words.
fn expect_gathered(tags: [Tag<Kind>], cut: Cut, convention: Convention, policy: Policy) {
  outcome = gather(tags, cut.words, cut.pieces, convention, cut.mode, policy)
  expect outcome == model_gather(tags, cut, convention, policy)
  expect encode(outcome.spans, cut.words.size, convention) succeeds
  expect not outcome.spans.any(
    span => outcome.unseen.has(span.start) or outcome.unseen.has(span.end - 1)
  )
}

test "in every pair of small divisions, each piece counts for the word that the model gives it" {
  mode = each(Mode.first, :all)
  divisions = all_divisions()
  for words in divisions {
    // Each word has its position as its label.
    spans = List.filled_by(words.size, word => Span { start: word, end: word + 1, label: word })
    for pieces in divisions {
      expect spread(spans, words, pieces, :io, mode).tags
        == model_owners(Cut { words, pieces, mode })
          .map(owner => owner.map(word => Tag<Int>.marked(:inside, word)))
    }
  }
}

test "in every pair of small divisions, the doubtful spans are those that the model finds" {
  mode = each(Mode.first, :all)

  // Either each seen word is a span, or one span has them all.
  tag = Tag<Kind>.marked(each(Mark.begin, :inside), :person)
  divisions = all_divisions()
  for words in divisions {
    for pieces in divisions {
      outcome = gather(List.filled(pieces.size, tag), words, pieces, :bio, mode, :keep)
      expect outcome.doubtful == model_doubtful(outcome.spans, Cut { words, pieces, mode })
    }
  }
}

// Every way to cut `size` words into at most `most` pieces each.
fn all_cuts(size: Int, most: Int, mode: Mode) -> List<Cut> {
  if size == 0 { return [Cut { words: [], pieces: [], mode }] }
  start = (size - 1) * most
  all_cuts(size - 1, most, mode).flat_map(before => List.filled_by(most + 1, count => Cut {
    words: before.words + [Extent { start, end: start + most }],
    pieces: before.pieces
      + List.filled_by(count, at => Extent { start: start + at, end: start + at + 1 }),
    mode,
  }))
}

test "all spans over a few words are spread as modeled, and come back" {
  convention = each(Convention.all)
  size = each(0..=4)
  layouts = all_layouts(size)
  for cut in all_cuts(size, 2, each(Mode.first, :all)) {
    for spans in layouts {
      expect_spread(spans.reversed(), cut, convention, :marked(:single, :place))
    }
  }
}

test "all tags on a few pieces are gathered as modeled" {
  convention = each(Convention.all)
  policy = each(Policy.all)
  for cut in all_cuts(3, 2, each(Mode.first, :all)).filter(each => each.pieces.size <= 3) {
    for tags in all_sequences(cut.pieces.size) { expect_gathered(tags, cut, convention, policy) }
  }
}

test "all tags on the pieces of one word elect the tag that the model does" {
  for cut in all_cuts(1, 5, :all) {
    for tags in all_sequences(cut.pieces.size) { expect_gathered(tags, cut, :bioes, :keep) }
  }
}

// How far an item starts after the one before it, and how long it is.
type Step = Int where 0 <= it <= 4
type Steps = List<(Step, Step)> where it.size <= 16

// Lays out items with gaps and overlaps. One of no length is put at 0..0, as [SEP] is.
fn division(steps: [(Step, Step)]) -> List<Extent> {
  var items = List<Extent>(), start = 0, end = 0
  for (step, length) in steps {
    start += step
    end = max(end, start + length)
    items.push(if length == 0 { Extent { start: 0, end: 0 } } else { Extent { start, end } })
  }

  items
}

test "drawn spans over drawn divisions are spread as modeled, and come back" (
  words: Steps,
  pieces: Steps,
  drawn: List<(u8, Step, Kind)>,
  filler: Tag<Kind>,
) {
  spans = drawn.map(((at, length, label)) => {
    start = Int(at) % (words.size + 1)
    Span { start, end: min(start + length, words.size), label }
  })

  for mode in [Mode.first, :all] {
    cut = Cut { words: division(words), pieces: division(pieces), mode }
    for convention in Convention.all {
      // Most drawn lists are refused, so the spans that can be encoded are tried too.
      expect_spread(spans, cut, convention, filler)
      good = decode(encode_lossy(spans, words.size, convention).tags, convention)
      expect_spread(good.reversed(), cut, convention, filler)
    }
  }
}

test "drawn tags over drawn divisions are gathered as modeled" (
  words: Steps,
  drawn: List<(Step, Step, Tag<Kind>)>,
) {
  pieces = division(drawn.map(((step, length, _)) => (step, length)))
  for mode in [Mode.first, :all] {
    cut = Cut { words: division(words), pieces, mode }
    for convention in Convention.all {
      for policy in Policy.all {
        expect_gathered(drawn.map(each => each.2), cut, convention, policy)
      }
    }
  }
}
