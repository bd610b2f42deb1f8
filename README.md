# tagging
Converts between a tag on every item (`B-PER I-PER O`) and labeled spans (`PER 0..2`). It also repairs impossible sequences of tags, and carries spans across to another division of the same material, such as from words to word pieces. Items can be anything, since only their positions matter. A label can be any value that owns its data, can be copied and has `==`. One that doesn't equal itself, such as NaN, is a `:bad_label`: encoding reports it as a loss, `decode` refuses it, and `repair` puts its item outside.

Add it with `stet add DIR local/tagging`, where DIR is this folder.

```stet
import local/tagging { Extent, Span }

fn main() {
  words = ["Ada", "Lovelace", "wrote"]
  tags = tagging.parse_tags(["B-PER", "I-PER", "O"])
  spans = tagging.decode(tags, :bio)
  for span in spans { Console.print("{span.label}: {span.of(words).join(" ")}") }  // PER: Ada Lovelace

  // The same text as the pieces "Ada", "Love", "lace" and "wrote".
  source = [Extent { start: 0, end: 3 }, Extent { start: 4, end: 12 }, Extent { start: 13, end: 18 }]
  target = [source[0], Extent { start: 4, end: 8 }, Extent { start: 8, end: 12 }, source[2]]
  carried = tagging.carry(spans, source, target, :refuse)
  Console.print("{tagging.encode(carried.spans, target.size, :bioes)}")  // [B-PER, I-PER, E-PER, O]

  repaired = tagging.repair(tagging.parse_tags(["O", "I-LOC"]), :bio, :keep)
  for repair in repaired.repairs { Console.print("{repair}") }  // I-LOC at item 1 became B-LOC

  // IO can't keep these two apart.
  twins = [Span { start: 0, end: 1, label: "PER" }, Span { start: 1, end: 2, label: "PER" }]
  _ = tagging.encode(twins, 2, :io) catch e { Console.print("{e}") }  // the span PER 1..2 can't be…
}
```

demo/main.stet is a longer program. Positions count from 0, and every `end` is exclusive.

| Call | What it does |
|-|-|
| `decode(tags, convention)` | Returns the spans in order. Fails with `Impossible`, which has the first impossible tag, its position and the fault. |
| `encode(spans, size, convention)` | Returns a tag for each of `size` items. The spans may be in any order. Fails with the leftmost `Loss` if one is empty, has a bad label, overlaps another, or would merge with its neighbor. |
| `encode_lossy(spans, size, convention)` | Returns the `tags` that it can, and all the `losses`. |
| `repair(tags, convention, policy)` | Returns possible `tags`, their `spans`, and the `repairs`, one for each tag that changed. It never fails. |
| `carry(spans, source, target, edges)` | Returns the `spans` over the target's items, and the `adjustments`, one for each span whose edges didn't match. |
| `parse_tags(texts)`, `parse_tag(text)` | Read tags such as `B-PER`, in the letters of BIOES, BILOU or BMES. |
| `tag.spelled(letters)` | Writes a tag in `:bioes` (as `"{tag}"` does), `:bilou` or `:bmes`. |
| `span.of(items)` | Returns the items that a span covers. |

A tag is `:outside` or `:marked(mark, label)`, where the mark is `:begin`, `:inside`, `:end` or `:single`. A span that's reversed or outside the items fails with `OutOfRange`. To change convention, decode under one and encode under the other.

## Conventions
These all tag `PER 0..2`, `PER 2..3` and `LOC 3..4`.

| Convention | Tags | What it marks |
|-|-|-|
| `:io` | `I-PER I-PER I-PER I-LOC` | No edges, so the two people merge, which is a loss |
| `:iob1` | `I-PER I-PER B-PER I-LOC` | A start that touches a span with the same label |
| `:bio` (IOB2) | `B-PER I-PER B-PER B-LOC` | Every start |
| `:ioe1` | `I-PER E-PER I-PER I-LOC` | An end that touches a span with the same label |
| `:ioe2` | `I-PER E-PER E-PER E-LOC` | Every end |
| `:bioes` (BILOU, BMES) | `B-PER E-PER S-PER S-LOC` | Every start and end |

## Repairs
The policy says what becomes of a run of tags that starts with a stray continuation, or is left unfinished.

| Policy | `B-PER I-LOC O I-ORG` in BIO becomes | The run |
|-|-|-|
| `:keep` | `B-PER B-LOC O B-ORG` | is a span of its own |
| `:drop` | `B-PER O O O` | is put outside |
| `:join` | `B-PER I-PER O B-ORG` | joins a neighbor that only its label parts it from, and is otherwise kept |

## Carrying
`source` and `target` give each item's extent in the material, in any one unit. Extents may leave gaps or overlap, but fail with `OutOfOrder` if they go backward. Empty ones, such as `[CLS]` at 0..0, may stand anywhere.

A span's edges match if the target items that share its material start and end just where it does, and no source item outside it shares any. So an edge between two pieces of one character never matches. If they don't match:

| Edges | The span |
|-|-|
| `:expand` | takes every item that shares its material. Two spans may then overlap, which `encode` reports |
| `:shrink` | takes only the items that lie wholly within it, and share nothing with its neighbors in the source |
| `:refuse` | makes the call fail with a `Mismatch`, which has the span's index and its own extent |

A span that's left with no item is dropped, and listed. If your tokenizer counts the space before a word as part of its piece, trim those extents first, or no such word will match.

## What's proved
Encoding:
- Spans that are in order, have items and don't overlap come back exactly from `encode` and `decode`, even neighbors with the same label. The exception is those neighbors in IO, which `encode` refuses.
- `encode` succeeds exactly when the spans are in range and the convention can express them, and all of them then come back. Otherwise it names the first span in the list that's out of range, or else fails with the first loss that `encode_lossy` would list.
- `encode_lossy` goes through the spans by their starts, the longer first, and then in the order given. It tags each that has items and finds them all free, and lists the others in that order, along with each that IO merges into the one before. It tags and lists nothing else.
- Every loss is about a span that you gave, and its cause is true of the tags. Every span comes back as it was, or is named in a loss, in IO too. There the first of some merged spans is named as the cause of the second's loss. The spans that come back and the losses add up to the number that you gave.

Decoding and repairing:
- `decode` succeeds exactly when every tag is possible, and returns just the spans that they mark. Otherwise it names the first impossible tag, and its fault.
- `repair` returns possible tags and the spans that they mark, lists exactly the tags that it changed, and leaves a possible sequence alone.
- Under every convention, those spans are just the ones that the policy describes, with their labels. A joined span has its first run's label, or in IOE2 its last run's.
- No policy puts an outside item in a span, only `:drop` takes an item out, and only `:join` relabels one. A span whose own tags are all possible keeps its items and its label, though it may take in a neighbor.

Carrying:
- `carry` puts each span on the items that its policy describes, and lists exactly those whose edges don't match. It fails only for bad input, or for a mismatch under `:refuse`, and always does for those.
- Its failure names the first span that's out of range, or else the first extent that's out of order in the source, or else in the target. Failing those, it names the first span that doesn't match, with that span's own extent.
- Expanding loses no item that shares the span's material, shrinking takes nothing beyond the span's edges, and a span that isn't listed keeps its extent.
- Only an expansion that's listed takes material of a source item outside the span. Two spans that didn't overlap only do so afterward if both are listed as expanded.
- A span that isn't listed can be carried back, and then has the items that it had, apart from any empty ones at its edges.

Text and panics:
- `parse_tag` reads back every tag that `spelled` writes, in all three sets of letters, and accepts no other text. `parse_tags` reads each text in the same way, or names the first that isn't a tag.
- No call panics, short of running out of memory, if the caller keeps to the two conditions below.

### Where the proofs stop
- They're checked for labels of Text. Each call's own claims are also checked for Int and a variant, but not the laws in proved.stet, such as the round trips. Floats and tuples are only tested as labels. So is all that happens to a bad label, which the sentences above leave out.
- The claims don't hold for NaN, so a program that says `must not panic` can't be proved if it repairs tags whose labels are floats.
- The proofs rest on the definitions in src/meaning.stet, src/losses.stet, src/policies.stet and src/landings.stet. Those and the tests' models are this package's own reading of the conventions, and weren't compared with another tool.
- The caller's part is checked at run time, by a panic: `size` can't be negative, and `span.of` needs the span to lie within the items.

## What's only tested
- Which letter stands for which mark, the wording of messages, and what `span.of` returns.
- Speed, on inputs of 200,000 items that would stall a call that took quadratic time.

The tests also compare `decode`, `encode`, `encode_lossy`, `repair` and `carry` with plain models on every small input, under each convention and policy.

The calls take linear time, apart from a sort of the spans in encoding and a few binary searches for each span in carrying. With ten million items and four million spans in order, each took under two seconds. With the spans shuffled, encoding took just over two, and carrying about fifteen, so sort a list that long first. Each tag holds a copy of its label.
