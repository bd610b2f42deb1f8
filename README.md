# tagging
Converts between a tag on every item (`B-PER I-PER O`) and labeled spans (`PER 0..2`). It also repairs impossible sequences of tags, renames their labels, and carries spans across to another division of the same material, such as from words to word pieces. For a model that reads pieces, it spreads spans over them as training tags, and gathers its predictions back. Items can be anything, since only their positions matter. A label can be any value that owns its data, can be copied and has `==`. One that doesn't equal itself, such as NaN, is a `:bad_label`: encoding reports it as a loss, `decode` refuses it, `repair` puts its item outside, `rename` won't give it to a tag, and in `gather` it votes for outside.

Add it with `stet add DIR local/tagging`, where DIR is this folder.

```stet
import local/tagging { Extent, Span }

fn main() {
  words = ["Ada", "Lovelace", "wrote"]
  tags = tagging.parse_tags(["B-PER", "I-PER", "O"])
  spans = tagging.decode(tags, :bio)
  for span in spans { Console.print("{span.label}: {span.of(words).join(" ")}") }  // PER: Ada Lovelace

  // The same text as the pieces "Ada", "Love", "lace" and "wrote".
  source = [Extent { start: 0, end: 3 }, Extent { start: 4, end: 12 }, Extent { start: 13, end: 18 }]
  target = [source[0], Extent { start: 4, end: 8 }, Extent { start: 8, end: 12 }, source[2]]
  carried = tagging.carry(spans, source, target, :refuse)
  Console.print("{tagging.encode(carried.spans, target.size, :bioes)}")  // [B-PER, I-PER, E-PER, O]

  repaired = tagging.repair(tagging.parse_tags(["O", "I-LOC"]), :bio, :keep)
  for repair in repaired.repairs { Console.print("{repair}") }  // I-LOC at item 1 became B-LOC

  // IO can't keep these two apart.
  twins = [Span { start: 0, end: 1, label: "PER" }, Span { start: 1, end: 2, label: "PER" }]
  _ = tagging.encode(twins, 2, :io) catch e { Console.print("{e}") }  // the span PER 1..2 can't be…
}
```

demo/main.stet is a longer program. Positions count from 0, and every `end` is exclusive.

| Call | What it does |
|-|-|
| `decode(tags, convention)` | Returns the spans in order. Fails with `Impossible`, which has the first impossible tag, its position and the fault. |
| `encode(spans, size, convention)` | Returns a tag for each of `size` items. The spans may be in any order. Fails with the leftmost `Loss` if one is empty, has a bad label, overlaps another, or would merge with its neighbor. |
| `encode_lossy(spans, size, convention)` | Returns the `tags` that it can, and all the `losses`. |
| `repair(tags, convention, policy)` | Returns possible `tags`, their `spans`, and the `repairs`, one for each tag that changed. It never fails. |
| `rename(tags, convention, pairs)` | Returns the tags with new labels, by a table of `(old, new)` pairs. Fails as `decode` does, or with a `Loss` if a span would get a bad label or merge with its neighbor. |
| `rename_by_table(tags, convention, names)` | Does the same by a `LabelTable(pairs)`, and stays fast however large that is. |
| `carry(spans, source, target, edges)` | Returns the `spans` over the target's items, and the `adjustments`, one for each span whose edges didn't match. |
| `spread(spans, words, pieces, convention, mode)` | Returns the `tags`, one for each piece or none where it's masked, the `trims`, one for each span that was trimmed or dropped, and the `unseen` words. |
| `gather(tags, words, pieces, convention, mode, policy)` | Takes a tag for every piece, and returns the `spans` over the words, the `repairs`, the `disputed` and `unseen` words, and the positions of the `doubtful` spans. |
| `parse_tags(texts)`, `parse_tag(text)` | Read tags such as `B-PER`, in the letters of BIOES, BILOU or BMES. A text with a carriage return or line feed in it isn't a tag, and the message shows those as `\r` and `\n`. Other whitespace is part of the label. |
| `tag.spelled(letters)` | Writes a tag in `:bioes` (as `"{tag}"` does), `:bilou` or `:bmes`. |
| `span.of(items)` | Returns the items that a span covers. |

A tag is `:outside` or `:marked(mark, label)`, where the mark is `:begin`, `:inside`, `:end` or `:single`. A span that's reversed or outside the items fails with `OutOfRange`. To change convention, decode under one and encode under the other.

## Conventions
These all tag `PER 0..2`, `PER 2..3` and `LOC 3..4`.

| Convention | Tags | What it marks |
|-|-|-|
| `:io` | `I-PER I-PER I-PER I-LOC` | No edges, so the two people merge, which is a loss |
| `:iob1` | `I-PER I-PER B-PER I-LOC` | A start that touches a span with the same label |
| `:bio` (IOB2) | `B-PER I-PER B-PER B-LOC` | Every start |
| `:ioe1` | `I-PER E-PER I-PER I-LOC` | An end that touches a span with the same label |
| `:ioe2` | `I-PER E-PER E-PER E-LOC` | Every end |
| `:bioes` (BILOU, BMES) | `B-PER E-PER S-PER S-LOC` | Every start and end |

## Repairs
The policy says what becomes of a run of tags that starts with a stray continuation, or is left unfinished.

| Policy | `B-PER I-LOC O I-ORG` in BIO becomes | The run |
|-|-|-|
| `:keep` | `B-PER B-LOC O B-ORG` | is a span of its own |
| `:drop` | `B-PER O O O` | is put outside |
| `:join` | `B-PER I-PER O B-ORG` | joins a neighbor that only its label parts it from, and is otherwise kept |

## Renaming
```stet
import local/tagging

fn main() {
  tags = tagging.parse_tags(["I-PERSON", "O", "I-GPE", "I-LOC"])
  pairs: List<(Text, Text)> = [("PERSON", "PER"), ("GPE", "LOC")]
  Console.print("{tagging.rename(tags, :iob1, pairs)}")  // [I-PER, O, I-LOC, B-LOC]

  // IO can't keep the two places apart.
  _ = tagging.rename(tags, :io, pairs) catch e { Console.print("{e}") }  // the span LOC 3..4 can't…
}
```

Each label is looked up once, so a table can swap two. Its first pair is used, and if it has none, it stays as it is.

Every span keeps its edges. Where two that touch end up with the same label, IOB1 and IOE1 mark the edge between them, and IO fails. If you want them merged in IO, `decode` the tags, relabel the spans and call `encode_lossy`.

The call first fails with `Impossible`, if the tags aren't possible as you gave them. Next comes a `Loss` for the first span that would get a bad label, and last one for the leftmost two spans that IO would merge. The spans in a loss have their new labels.

### Large tables
`rename` searches its pairs once for each span, which takes minutes with a million of them. For more than a few hundred, make a `LabelTable` once, and pass it to `rename_by_table` as often as you like. The answers and failures are the same.

```stet
import local/tagging { LabelTable }

fn main() {
  pairs: List<(Text, Text)> = List.filled_by(1_000_000, n => ("Q{n}", "R{n}"))
  names = LabelTable(pairs)
  tags = tagging.parse_tags(["B-Q5", "I-Q5", "O"])
  Console.print("{tagging.rename_by_table(tags, :bio, names)}")  // [B-R5, I-R5, O]
}
```

Its labels have to be of a type that can be a Map's key, as Text and Int can. For floats, sets, maps and records with their own `equals`, use `rename`.

## Carrying
`source` and `target` give each item's extent in the material, in any one unit. Extents may leave gaps or overlap, but fail with `OutOfOrder` if they go backward. Empty ones, such as `[CLS]` at 0..0, may stand anywhere.

A span's edges match if the target items that share its material start and end just where it does, and no source item outside it shares any. So an edge between two pieces of one character never matches. If they don't match:

| Edges | The span |
|-|-|
| `:expand` | takes every item that shares its material. Two spans may then overlap, which `encode` reports |
| `:shrink` | takes only the items that lie wholly within it, and share nothing with its neighbors in the source |
| `:refuse` | makes the call fail with a `Mismatch`, which has the span's index and its own extent |

A span that's left with no item is dropped, and listed. If your tokenizer counts the space before a word as part of its piece, trim those extents first, or no such word will match.

## Spreading and gathering
```stet
import local/tagging { Extent, Span }

fn main() {
  // "Ada Lovelace", and the pieces "[CLS]", "Ada", " Love" and "lace".
  words = [Extent { start: 0, end: 3 }, Extent { start: 4, end: 12 }]
  pieces = [(0, 0), (0, 3), (3, 8), (8, 12)].map(((start, end)) => Extent { start, end })

  // For training, tag each word's first piece, and mask the rest.
  training = tagging.spread([Span { start: 0, end: 2, label: "PER" }], words, pieces, :bio, :first)
  for trim in training.trims { Console.print("{trim}") }  // None here, as no word is unseen.
  Console.print(training.tags.map(tag => tag?.spelled() else "-").join(" "))  // - B-PER I-PER -

  // For prediction, let all of a word's pieces vote.
  predicted = tagging.parse_tags(["O", "B-PER", "I-PER", "I-LOC"])
  gathered = tagging.gather(predicted, words, pieces, :bio, :all, :keep)
  Console.print("{gathered.spans}, disputed: {gathered.disputed}")  // [PER 0..2], disputed: [1]
}
```

`words` and `pieces` are extents, as in carrying, but their edges needn't match. A piece belongs to the word with which it shares the most material, the earliest on a tie, or to none if it shares none. A word with no piece is *unseen*. Under `:first` only each word's first piece counts, and under `:all` every piece that belongs to a word.

`spread` tags the pieces that count as one sequence. A span whose first or last word is unseen is trimmed to run from its first seen word to its last, or dropped if it has none. Its `Trim` has its `index`, and the span of words that's `kept`. The call refuses whatever `encode` would over the words, and then, in IO, the leftmost two spans that would merge because only unseen words part them.

`gather` ignores the pieces that don't count. A seen word gets the label that most of its counted pieces have, outside included, and the first on a tie. It marks a start if the first piece with that label does, and an end if the last one does. The seen words' tags are then repaired as one sequence, so a span may run across unseen words, but never starts or ends on one. A word is *disputed* unless its counted pieces are all outside, or all have one good label, with no start marked after the first and no end before the last. Every position is among all the words.

Both calls first fail with `OutOfRange` for a span, or with `WrongCount` if the number of tags isn't the number of pieces. Next comes `OutOfOrder`, with the words as the source and the pieces as the target, and last a `Loss`.

### Doubtful spans
Gathering has two limits, where the input can't settle the right span. It still returns its span, and `doubtful` has the positions of those among `spans`, in order, once each.
- **A span may stop short of its own pieces,** since a piece only belongs to one word. It's doubtful if a piece of one of its words, whether that counts or not, shares material with a word outside it.
- **A span may run across text that the model never saw,** however long that is. It's doubtful if one of its words has material, and shares none with any piece.

If your words are finer than your pieces, repair the pieces' tags, and carry those spans by expanding.

```stet
import local/tagging { Extent }

fn main() {
  // Five words of one character each, in three pieces. The model tagged four characters.
  words = List.filled_by(5, at => Extent { start: at, end: at + 1 })
  pieces = [(0, 2), (2, 4), (4, 5)].map(((start, end)) => Extent { start, end })
  predicted = tagging.parse_tags(["B-LOC", "I-LOC", "O"])

  gathered = tagging.gather(predicted, words, pieces, :bio, :all, :keep)
  for k in gathered.doubtful { Console.print("doubtful: {gathered.spans[k]}") }  // LOC 0..3

  repaired = tagging.repair(predicted, :bio, :keep)
  Console.print("{tagging.carry(repaired.spans, pieces, words, :expand).spans}")  // [LOC 0..4]
}
```

## What's proved
Encoding:
- Spans that are in order, have items and don't overlap come back exactly from `encode` and `decode`, even neighbors with the same label. The exception is those neighbors in IO, which `encode` refuses.
- `encode` succeeds exactly when the spans are in range and the convention can express them, and all of them then come back. Otherwise it names the first span in the list that's out of range, or else fails with the first loss that `encode_lossy` would list.
- `encode_lossy` goes through the spans by their starts, the longer first, and then in the order given. It tags a span unless it's empty, or overlaps one that's already tagged. The losses are just the spans that it skipped, and those that IO merges into the one before, in that same order.
- Every loss is about a span that you gave, and its cause is true of the tags. The spans that come back and the losses add up to the number that you gave.
- Every span comes back as it was, or is named in a loss. Where IO merges two, the second is the loss, and the first is only named as its cause.

Decoding and repairing:
- `decode` succeeds exactly when every tag is possible, and returns just the spans that they mark. Otherwise it names the first impossible tag, and its fault.
- `repair` returns possible tags and the spans that they mark, lists exactly the tags that it changed, and leaves a possible sequence alone.
- Under every convention, those spans are just the ones that the policy describes, with their labels. A joined span has its first run's label, or in IOE2 its last run's.
- No policy puts an outside item in a span, only `:drop` takes an item out, and only `:join` relabels one. A span whose own tags are all possible keeps its items and its label, though it may take in a neighbor.

Renaming:
- `rename` returns a possible sequence, in which an item that was outside stays outside, and every other has the new label of its label's first pair, or else its own. No span is merged, split, moved or dropped.
- It succeeds exactly when the tags are possible, and in IO, no two spans that touch get the same label. Otherwise it fails just as `decode` does, or else names the leftmost two such spans.
- With an empty table, a possible sequence comes back unchanged.
- `rename_by_table` gives just the answer or the failure that `rename` gives with the pairs that its table was made of.

Carrying:
- `carry` puts each span on the items that its policy describes, and lists exactly those whose edges don't match. It fails only for bad input, or for a mismatch under `:refuse`, and always does for those.
- Its failure names the first span that's out of range, or else the first extent that's out of order in the source, or else in the target. Failing those, it names the first span that doesn't match, with that span's own extent.
- Expanding loses no target item that shares the span's material, shrinking takes nothing beyond the span's edges, and a span that isn't listed starts and ends where it did. Its middle isn't compared. So even under `:refuse`, and without being listed, it may lose a word that the target lacks, or take in one that the source lacks.
- Only an expansion that's listed takes material of a source item outside the span. Two spans that didn't overlap only do so afterward if both are listed as expanded.
- A span that isn't listed can be carried back, and then has the items that it had, apart from any empty ones at its edges.

Spreading and gathering:
- `spread` masks exactly the pieces that don't count. The other tags are a possible sequence, in which each span is one run over just its words' counted pieces, and the rest are outside. It lists exactly the spans that are trimmed or dropped, in the order given, with what they keep.
- `gather` returns the spans and repairs that `repair` gives for the seen words' voted tags, by position among all the words, and exactly the disputed words.
- `gather` lists exactly the doubtful spans, in order, once each. So a span that isn't listed has every word that its own pieces cover, and some piece covers each of its words that isn't empty.
- Both list exactly the words that have no piece. They fail for just the reasons above, in that order, and name the first span, extent or pair at fault, or both numbers.
- Spans that are spread, and gathered with the same convention and mode, come back in order, exactly or just as listed. Nothing is repaired or disputed, whatever the policy and whatever tags are on the masked pieces.
- Whatever tags are gathered, `encode` accepts the spans over the words in the same convention, and none starts or ends on an unseen word.

Text and panics:
- `parse_tag` reads back every tag that `spelled` writes, in all three sets of letters, unless its label has a carriage return or line feed. It accepts no other text, and a refusal's message has neither character. `parse_tags` reads each text in the same way, or names the first that isn't a tag.
- No call panics, unless memory runs out, you give a negative `size`, or you call `span.of` with a span that doesn't lie within the items.

### Where the proofs stop
- All of this is proved for Text labels. What each call returns and refuses is also proved for Int and a simple variant, but the further laws in proved.stet, such as the round trips and the one about `rename_by_table`, aren't.
- Other types of label are only tested: floats and tuples on drawn inputs, and sets, maps and records with their own `equals` on one input for each call. The sentences above leave out bad labels, such as NaN, and what happens to those is only tested.
- Labels are only compared by `==`. If yours can be equal and still differ, as when `==` ignores case, one may replace another in a span without being listed.
- Your own release proves that no call panics with your labels. If your program says `must not panic`, that covers your label's `==` too, so there it can't be a recursive type, or have an `equals` that may panic.
- Your own proofs can rely, with any label, on how many tags a call returns, and on its spans and the positions that it lists being in range. The other claims may be false of a label such as NaN, or too hard to prove for it.
- The proofs rest on the definitions in src/specs/. Those and the tests' models are this package's own reading of the conventions, and weren't compared with another tool.

## What's only tested
- Which letter stands for which mark, the wording of messages, and what `span.of` returns.
- That a program can be released whatever its labels, even if it says `must not panic`. test/release.sh releases programs that make every call with twelve types of label.
- Speed, on inputs of 200,000 items that would stall a call that took quadratic time, by test/time_spread_and_gather.stet, which spreads and gathers a million pieces, by test/time_rename.stet, which renames a million tags, and by test/time_rename_by_table.stet, which does that with a table of a million pairs.

The tests also compare `decode`, `encode`, `encode_lossy`, `repair`, `rename` and `carry` with plain models on every small input, under each convention and policy, and `spread` and `gather` on small and drawn inputs.

Encoding, decoding, repairing and carrying take linear time, apart from a sort of the spans in encoding and a few binary searches for each span in carrying. With ten million items and four million spans in order, each took under two seconds. With the spans shuffled, encoding took just over two, and carrying about fifteen, so sort a list that long first. Each tag holds a copy of its label.

`rename` takes about a quarter of a second for a million spans and fifty pairs. Making a `LabelTable` of a million pairs, and renaming a million spans by it, takes under half a second.

Spreading a million pieces of ordinary text and gathering them again takes under a second. Both calls compare each piece with every word that it overlaps, and `gather` counts a word's pieces once for each label among them. So the time is quadratic if many pieces all overlap the same many words, or if one word has many pieces with many different labels.
