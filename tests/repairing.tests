import tagging { Convention, Policy, Span, Tag, decode, repair }
import ./helpers { Kind, all_sequences, label_of, model_tags, span, tags }

fn repaired(line: Str, convention: Convention, policy: Policy) -> Text {
  repair(tags(line), convention, policy).tags.map(tag => "{tag}").join(" ")
}

test "a stray continuation in BIO" {
  line = "B-PER I-LOC I-LOC O I-PER B-PER"
  expect repaired(line, :bio, :keep) == "B-PER B-LOC I-LOC O B-PER B-PER"
  expect repaired(line, :bio, :drop) == "B-PER O O O O B-PER"
  expect repaired(line, :bio, :join) == "B-PER I-PER I-PER O B-PER B-PER"
}

test "one wrong label in the middle of a span" {
  line = "B-PER I-LOC E-PER"
  expect repaired(line, :bioes, :keep) == "S-PER S-LOC S-PER"
  expect repaired(line, :bioes, :drop) == "O O O"
  expect repaired(line, :bioes, :join) == "B-PER I-PER E-PER"
}

test "a joined span has the label of its marked edge, however long the other runs are" {
  expect repair(tags("B-PER I-LOC E-LOC"), :bioes, :join).spans == [span(0, 3, "PER")]
  expect repair(tags("I-PER I-LOC I-LOC I-ORG"), :bioes, :join).spans == [span(0, 4, "PER")]
  expect repair(tags("B-PER I-LOC I-LOC"), :bio, :join).spans == [span(0, 3, "PER")]
  expect repair(tags("I-LOC I-LOC I-ORG E-PER"), :ioe2, :join).spans == [span(0, 4, "PER")]
}

test "a change of label is no fault where it's how one span follows another" {
  convention = each(Convention.io, :iob1, :ioe1)
  expect repaired("I-PER I-LOC", convention, each(Policy.all)) == "I-PER I-LOC"
}

test "a finished span takes in no stray" {
  expect repaired("S-PER E-LOC B-LOC", :bioes, :join) == "S-PER S-LOC S-LOC"
  expect repaired("S-PER E-PER B-PER", :bioes, :drop) == "S-PER O O"
}

test "IOE2 is repaired as BIO's mirror image" {
  line = "E-PER I-PER O I-LOC I-LOC E-PER"
  expect repaired(line, :ioe2, :keep) == "E-PER E-PER O I-LOC E-LOC E-PER"
  expect repaired(line, :ioe2, :drop) == "E-PER O O O O E-PER"
  expect repaired(line, :ioe2, :join) == "E-PER E-PER O I-PER I-PER E-PER"
}

test "a foreign or needless mark is rewritten under every policy" {
  policy = each(Policy.all)
  expect repaired("S-PER B-PER E-PER", :bio, policy) == "B-PER B-PER I-PER"
  expect repaired("B-PER I-LOC B-LOC", :iob1, policy) == "I-PER I-LOC B-LOC"
  expect repaired("E-PER E-PER", :ioe1, policy) == "E-PER I-PER"
  expect repair(tags("B-PER B-PER"), :io, policy).spans == [span(0, 2, "PER")]
}

test "each repair is listed" {
  expect repair(tags("B-PER I-LOC I-LOC"), :bio, :drop).repairs.map(each => "{each}")
    == ["I-LOC at item 1 became O", "I-LOC at item 2 became O"]
}

test "any sequence becomes a possible one, by just the repairs that are listed" {
  convention = each(Convention.all)
  policy = each(Policy.all)
  for sequence in all_sequences(each(0..=4)) {
    outcome = repair(sequence, convention, policy)
    expect decode(outcome.tags, convention) == outcome.spans
    expect outcome.repairs.is_empty() == is_possible(sequence, convention)
    expect outcome.repairs.map(each => each.at).is_sorted()

    var patched = copy sequence
    for change in outcome.repairs {
      expect patched[change.at] == change.was and change.was != change.now
      patched[change.at] = change.now
    }

    expect patched == outcome.tags
  }
}

fn is_possible(sequence: [Tag<Kind>], convention: Convention) -> Bool {
  _ = decode(sequence, convention) catch _ { return false }
  true
}

test "no policy invents a span, only join relabels an item, and only drop puts one outside" {
  convention = each(Convention.all)
  for sequence in all_sequences(4) {
    kept = repair(sequence, convention, :keep)
    dropped = repair(sequence, convention, :drop)
    joined = repair(sequence, convention, :join)
    expect kept.tags.map(label_of) == sequence.map(label_of)
    expect kept.spans.filter(each => dropped.spans.has(each)) == dropped.spans
    expect joined.tags.map(tag => tag == :outside) == sequence.map(tag => tag == :outside)
  }
}

// Reads BIO from left to right with one open span, as scoring scripts do.
fn model_bio_spans(sequence: [Tag<Kind>], policy: Policy) -> List<Span<Kind>> {
  var spans = List<Span<Kind>>()
  for at, tag in sequence {
    :marked(mark, label) = tag else continue
    if mark == :inside
        and spans.last() is some(open)
        and open.end == at
        and (open.label == label or policy == :join) {
      spans[spans.size - 1].end += 1
    } else if mark == :begin or policy != :drop {
      spans.push(Span { start: at, end: at + 1, label })
    }
  }

  spans
}

test "BIO is repaired as a plain reader would" {
  policy = each(Policy.all)
  for sequence in all_sequences(5) {
    if sequence.any(tag => tag is :marked(:end | :single, _)) { continue }
    expect repair(sequence, :bio, policy).spans == model_bio_spans(sequence, policy)
  }
}

// A span that's being read, and whether its first and last tags mark its edges.
data Reading { span: Span<Kind>, is_begun: Bool, is_ended: Bool }

// Reads any convention from left to right, and returns the spans that the policy leaves.
fn model_spans(sequence: [Tag<Kind>], convention: Convention, policy: Policy) -> List<Span<Kind>> {
  needs_begin = convention is :bio | :bioes
  needs_end = convention is :ioe2 | :bioes
  ignores_labels = policy == :join and (needs_begin or needs_end)

  var readings = List<Reading>()
  for at, tag in sequence {
    :marked(mark, label) = tag else continue
    is_begun = mark is :begin | :single
    is_ended = mark is :end | :single
    if readings.last() is some(open)
        and open.span.end == at
        and not open.is_ended
        and not is_begun
        and (open.span.label == label or ignores_labels) {
      edit reading = readings[readings.size - 1]
      reading.span.end += 1
      reading.is_ended = is_ended
      if convention == :ioe2 { reading.span.label = label }
    } else {
      readings.push(Reading { span: Span { start: at, end: at + 1, label }, is_begun, is_ended })
    }
  }

  if policy == :drop and needs_begin { readings.retain(reading => reading.is_begun) }
  if policy == :drop and needs_end { readings.retain(reading => reading.is_ended) }
  readings.map(reading => reading.span)
}

fn expect_as_modeled(sequence: [Tag<Kind>], convention: Convention, policy: Policy) {
  spans = model_spans(sequence, convention, policy)
  outcome = repair(sequence, convention, policy)
  expect outcome.tags == model_tags(spans, sequence.size, convention)

  // IO merges the neighbors that share a label.
  if convention != :io { expect outcome.spans == spans }
}

test "every short sequence is repaired as a plain reader would, under every convention" {
  convention = each(Convention.all)
  policy = each(Policy.all)
  for sequence in all_sequences(each(0..=5)) { expect_as_modeled(sequence, convention, policy) }
}

test "longer sequences are repaired as a plain reader would" (sequence: List<Tag<Kind>>) {
  for convention in Convention.all {
    for policy in Policy.all { expect_as_modeled(sequence, convention, policy) }
  }
}
