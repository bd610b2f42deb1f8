import tagging { Convention, Policy, Span, Tag, decode, repair }
import ./helpers { Kind, all_sequences, span, tags }

fn repaired(line: Str, convention: Convention, policy: Policy) -> Text {
  repair(tags(line), convention, policy).tags.map(tag => "{tag}").join(" ")
}

test "a stray continuation in BIO" {
  line = "B-PER I-LOC I-LOC O I-PER B-PER"
  expect repaired(line, :bio, :keep) == "B-PER B-LOC I-LOC O B-PER B-PER"
  expect repaired(line, :bio, :drop) == "B-PER O O O O B-PER"
  expect repaired(line, :bio, :join) == "B-PER I-PER I-PER O B-PER B-PER"
}

test "one wrong label in the middle of a span" {
  line = "B-PER I-LOC E-PER"
  expect repaired(line, :bioes, :keep) == "S-PER S-LOC S-PER"
  expect repaired(line, :bioes, :drop) == "O O O"
  expect repaired(line, :bioes, :join) == "B-PER I-PER E-PER"
}

test "a finished span takes in no stray" {
  expect repaired("S-PER E-LOC B-LOC", :bioes, :join) == "S-PER S-LOC S-LOC"
  expect repaired("S-PER E-PER B-PER", :bioes, :drop) == "S-PER O O"
}

test "IOE2 is repaired as BIO's mirror image" {
  line = "E-PER I-PER O I-LOC I-LOC E-PER"
  expect repaired(line, :ioe2, :keep) == "E-PER E-PER O I-LOC E-LOC E-PER"
  expect repaired(line, :ioe2, :drop) == "E-PER O O O O E-PER"
  expect repaired(line, :ioe2, :join) == "E-PER E-PER O I-PER I-PER E-PER"
}

test "a foreign or needless mark is rewritten under every policy" {
  policy = each(Policy.all)
  expect repaired("S-PER B-PER E-PER", :bio, policy) == "B-PER B-PER I-PER"
  expect repaired("B-PER I-LOC B-LOC", :iob1, policy) == "I-PER I-LOC B-LOC"
  expect repaired("E-PER E-PER", :ioe1, policy) == "E-PER I-PER"
  expect repair(tags("B-PER B-PER"), :io, policy).spans == [span(0, 2, "PER")]
}

test "each repair is listed" {
  expect repair(tags("B-PER I-LOC I-LOC"), :bio, :drop).repairs.map(each => "{each}")
    == ["I-LOC at item 1 became O", "I-LOC at item 2 became O"]
}

test "any sequence becomes a possible one, by just the repairs that are listed" {
  convention = each(Convention.all)
  policy = each(Policy.all)
  for sequence in all_sequences(each(0..=4)) {
    outcome = repair(sequence, convention, policy)
    expect decode(outcome.tags, convention) == outcome.spans
    expect outcome.repairs.is_empty() == is_possible(sequence, convention)
    expect outcome.repairs.map(each => each.at).is_sorted()

    var patched = copy sequence
    for change in outcome.repairs {
      expect patched[change.at] == change.was and change.was != change.now
      patched[change.at] = change.now
    }

    expect patched == outcome.tags
  }
}

fn is_possible(sequence: [Tag<Kind>], convention: Convention) -> Bool {
  _ = decode(sequence, convention) catch _ { return false }
  true
}

fn label_of(tag: Tag<Kind>) -> Kind? {
  if tag is :marked(_, label) { label } else { none }
}

test "no policy invents a span, only join relabels an item, and only drop puts one outside" {
  convention = each(Convention.all)
  for sequence in all_sequences(4) {
    kept = repair(sequence, convention, :keep)
    dropped = repair(sequence, convention, :drop)
    joined = repair(sequence, convention, :join)
    expect kept.tags.map(label_of) == sequence.map(label_of)
    expect kept.spans.filter(each => dropped.spans.has(each)) == dropped.spans
    expect joined.tags.map(tag => tag == :outside) == sequence.map(tag => tag == :outside)
  }
}

// Reads BIO from left to right with one open span, as scoring scripts do.
fn model_bio_spans(sequence: [Tag<Kind>], policy: Policy) -> List<Span<Kind>> {
  var spans = List<Span<Kind>>()
  for at, tag in sequence {
    :marked(mark, label) = tag else continue
    if mark == :inside
        and spans.last() is some(open)
        and open.end == at
        and (open.label == label or policy == :join) {
      spans[spans.size - 1].end += 1
    } else if mark == :begin or policy != :drop {
      spans.push(Span { start: at, end: at + 1, label })
    }
  }

  spans
}

test "BIO is repaired as a plain reader would" {
  policy = each(Policy.all)
  for sequence in all_sequences(5) {
    if sequence.any(tag => tag is :marked(:end | :single, _)) { continue }
    expect repair(sequence, :bio, policy).spans == model_bio_spans(sequence, policy)
  }
}
