import tagging { Convention, Fault, Impossible, Span, Tag, decode }
import ./helpers { Kind, all_layouts, all_sequences, has_twins, model_tags, span, tags }

test "each convention marks the same three spans" {
  expected = [span(0, 2, "PER"), span(2, 3, "PER"), span(3, 4, "LOC")]
  expect decode(tags("I-PER I-PER B-PER I-LOC O"), :iob1) == expected
  expect decode(tags("B-PER I-PER B-PER B-LOC O"), :bio) == expected
  expect decode(tags("I-PER E-PER I-PER I-LOC O"), :ioe1) == expected
  expect decode(tags("I-PER E-PER E-PER E-LOC O"), :ioe2) == expected
  expect decode(tags("B-PER E-PER S-PER S-LOC O"), :bioes) == expected
  expect decode(tags("I-PER I-PER I-PER I-LOC O"), :io) == [span(0, 3, "PER"), span(3, 4, "LOC")]
}

test "no items have no spans" { expect decode(tags(""), each(Convention.all)).is_empty() }

test "a span picks out its items" {
  expect span(1, 3, "LOC").of(["in", "New", "York", "now"]).join(" ") == "New York"
}

fn first_fault(line: Str, convention: Convention) -> (Int, Fault)? {
  _ = decode(tags(line), convention) catch e { return (e.at, e.fault) }
  none
}

test "the first impossible tag is named" {
  expect first_fault("I-PER", :bio) == (0, :stray)
  expect first_fault("B-PER O I-PER O I-LOC", :bio) == (2, :stray)
  expect first_fault("B-PER I-LOC", :bio) == (1, :stray)
  expect first_fault("B-PER E-PER", :bio) == (1, :foreign_mark)
  expect first_fault("O B-PER", :io) == (1, :foreign_mark)
  expect first_fault("S-PER E-PER", :bioes) == (1, :stray)
  expect first_fault("B-PER O", :bioes) == (0, :unfinished)
  expect first_fault("B-PER I-PER", :bioes) == (1, :unfinished)
  expect first_fault("I-PER E-LOC", :ioe2) == (0, :unfinished)
  expect first_fault("I-LOC B-PER", :iob1) == (1, :needless_mark)
  expect first_fault("I-PER E-PER", :ioe1) == (1, :needless_mark)
}

test "a tag with several faults has a foreign mark first, and is stray before it's unfinished" {
  expect first_fault("E-PER", :bio) == (0, :foreign_mark)
  expect first_fault("B-PER", :ioe2) == (0, :foreign_mark)
  expect first_fault("S-PER", each(Convention.iob1, :ioe1)) == (0, :foreign_mark)
  expect first_fault("I-PER", :bioes) == (0, :stray)
}

test "the failure says what's wrong" {
  message = { "{decode(tags("B-PER I-LOC"), :bio).size}" } catch e { "{e}" }
  expect message == "I-LOC at item 1 continues a span that wasn't begun"
}

test "a sequence is accepted exactly if some spans have those tags" {
  convention = each(Convention.all)
  size = each(0..=5)
  var meanings = Map<List<Tag<Kind>>, List<Span<Kind>>>()
  for spans in all_layouts(size) {
    if convention == :io and has_twins(spans) { continue }
    meanings[model_tags(spans, size, convention)] = spans
  }

  for sequence in all_sequences(size) {
    if meanings.get(sequence) is some(spans) {
      expect decode(sequence, convention) == spans
    } else {
      expect decode(sequence, convention) fails Impossible { .. }
    }
  }
}
