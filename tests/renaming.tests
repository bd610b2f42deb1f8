import tagging { Convention, Impossible, LabelTable, Loss, Span, decode, rename, rename_by_table }
import ./helpers { Kind, all_layouts, all_lists, all_sequences, has_twins, model_tags, span, tags }

fn renamed(line: Str, convention: Convention, pairs: [(Str, Str)]) -> Text {
  owned: List<(Text, Text)> = pairs.map(((from, to)) => (from, to))
  rename(tags(line), convention, owned).map(tag => tag.spelled()).join(" ")
}

test "several labels may get the same new one, and one that isn't in the table stays" {
  expect renamed("B-GPE I-GPE O B-FAC O B-PER", :bio, [("GPE", "LOC"), ("FAC", "LOC")])
    == "B-LOC I-LOC O B-LOC O B-PER"
}

test "a table can swap two labels" {
  expect renamed("B-PER E-PER O S-ORG", :bioes, [("PER", "ORG"), ("ORG", "PER")])
    == "B-ORG E-ORG O S-PER"
}

test "a pair that no tag uses does no harm" {
  expect renamed("I-PERSON B-PERSON O I-LOC", :iob1, [("PERSON", "PER"), ("DATE", "TIME")])
    == "I-PER B-PER O I-LOC"
}

test "a label's first pair is used, and its new name isn't looked up again" {
  expect renamed("I-GPE I-GPE O I-LOC", :io, [("GPE", "LOC"), ("GPE", "ORG"), ("LOC", "PLACE")])
    == "I-LOC I-LOC O I-PLACE"
}

test "the tags have to be possible as they stand before renaming" {
  (line, named) = each(("B-GPE I-LOC", "I-LOC"), ("O I-GPE", "I-GPE"))
  message = renamed(line, :bio, [("GPE", "LOC")]) catch e { "{e}" }
  expect message == "{named} at item 1 continues a span that wasn't begun"
}

test "an empty table changes nothing, and no tags give no tags" {
  expect renamed("I-PER E-PER O", :ioe2, []) == "I-PER E-PER O"
  expect renamed("", each(Convention.all), [("GPE", "LOC")]) == ""
}

test "spans that touch stay apart when they get the same label" {
  pairs = [("GPE", "LOC")]
  expect renamed("I-GPE I-GPE I-LOC I-LOC", :iob1, pairs) == "I-LOC I-LOC B-LOC I-LOC"
  expect renamed("I-GPE I-GPE I-LOC I-LOC", :ioe1, pairs) == "I-LOC E-LOC I-LOC I-LOC"
  expect renamed("B-GPE I-GPE B-LOC I-LOC", :bio, pairs) == "B-LOC I-LOC B-LOC I-LOC"
}

test "IO names the leftmost two spans that it would merge, unless a tag is impossible" {
  pairs = [("GPE", "LOC")]
  expect renamed("I-GPE I-GPE I-LOC I-GPE", :io, pairs) fails Loss {
    span: span(2, 3, "LOC"),
    cause: :merges_with(span(0, 2, "LOC")),
  }

  expect renamed("I-GPE I-LOC B-PER", :io, pairs) fails Impossible { at: 2, .. }
}

// Every table of `size` pairs.
fn all_tables(size: Int) -> List<List<(Kind, Kind)>> {
  all_lists(Kind.all.flat_map(from => Kind.all.map(to => (from, to))), size)
}

test "renamed tags are those of the same spans with their new labels" {
  convention = each(Convention.all)
  size = each(0..=5)
  layouts = all_layouts(size).filter(spans => convention != :io or not has_twins(spans))
  for pairs in all_tables(each(0..=3)) {
    // An earlier pair overwrites a later one.
    var names = Map.of(Kind.all, kind => (kind, kind))
    for (from, to) in pairs.reversed() { names[from] = to }

    for spans in layouts {
      given = model_tags(spans, size, convention)
      expected = spans.map(span => Span { ..span, label: names[span.label] })
      if convention == :io and has_twins(expected) {
        expect rename(given, convention, pairs) fails Loss { cause: :merges_with(_), .. }
      } else {
        expect rename(given, convention, pairs) == model_tags(expected, size, convention)
      }
    }
  }
}

test "an impossible sequence fails just as it does in decoding, whatever the table" {
  convention = each(Convention.all)
  tables = all_tables(each(0..=2))
  for sequence in all_sequences(3) {
    _ = decode(sequence, convention) catch e {
      for pairs in tables {
        expect rename(sequence, convention, pairs) fails Impossible {
          at: e.at,
          tag: e.tag,
          fault: e.fault,
        }
      }
    }
  }
}

test "one table serves many calls, and a label's first pair is used" {
  names = LabelTable<Text>.new([("GPE", "LOC"), ("LOC", "PLACE"), ("GPE", "ORG")])
  expect rename_by_table(tags("B-GPE I-GPE O B-PER"), :bio, names) == tags("B-LOC I-LOC O B-PER")
  expect rename_by_table(tags("I-LOC"), :io, names) == tags("I-PLACE")
}

test "a table gives just the answers and failures that its pairs do" {
  convention = each(Convention.all)
  sequences = all_sequences(3)
  for pairs in all_tables(each(0..=3)) {
    names = LabelTable(pairs)
    for sequence in sequences {
      by_pairs = { "{rename(sequence, convention, pairs)}" } catch e { "{e}" }
      by_table = { "{rename_by_table(sequence, convention, names)}" } catch e { "{e}" }
      expect by_table == by_pairs
    }
  }
}

test "a label that's renamed to O is a label still, and its span stays" {
  given = tags("B-MISC I-MISC O")
  pairs: List<(Text, Text)> = [("MISC", "O")]
  outcome = each(rename(given, :bio, pairs), rename_by_table(given, :bio, LabelTable(pairs)))
  expect outcome.map(tag => tag.spelled()) == ["B-O", "I-O", "O"]
  expect decode(outcome, :bio) == [span(0, 2, "O")]
}
