# tagging
Annotation tools and models put a tag on every word, as in `B-PER I-PER O`. The programs that use them want whole spans, such as `PER 0..2`, a person's name over the first two words. This Stet package converts between the two, in six tagging conventions, and reports any span that the tags can't express.

It also repairs impossible tags, renames labels, and moves spans between words and the pieces that a model reads. The tagged items needn't be words, and the labels needn't be text.

## From tags to spans and back
Add the package to your project with `stet add DIR local/tagging`, where DIR is this folder. Put this program in src/main.stet, and run `stet run`.

```stet
import local/tagging

fn main() {
  words = ["Ada", "Lovelace", "left", "London"]
  tags = tagging.parse_tags(["B-PER", "I-PER", "O", "B-LOC"])

  spans = tagging.decode(tags, :bio)
  for span in spans { Console.print("{span}: {span.of(words).join(" ")}") }

  // Write the same spans as tags in another convention.
  Console.print("{tagging.encode(spans, words.size, :bioes)}")
}
```

It prints:

```text
PER 0..2: Ada Lovelace
LOC 3..4: London
[B-PER, E-PER, O, S-LOC]
```

Positions count from 0, and every `end` is exclusive. A tag is `:outside` or `:marked(mark, label)`, where the mark is `:begin`, `:inside`, `:end` or `:single`.

- `decode(tags, convention)` returns the spans in order. It repairs nothing, and fails with `Impossible`, which has the first impossible tag, its position and the fault.
- `encode(spans, size, convention)` returns a tag for each of `size` items, from spans in any order. It fails with `OutOfRange` if a span is reversed or outside the items. Otherwise it fails with the leftmost `Loss` if one is empty, has a [bad label](#limits), overlaps another, or would merge with its neighbor.
- `encode_lossy(spans, size, convention)` returns the `tags` that it can, and the `losses` from left to right. Of spans that overlap, it keeps the one that starts first, then the longer, then the earlier in the list. Where IO merges spans, each after the first is a loss that names the one before.
- `parse_tags(texts)` and `parse_tag(text)` read the letters of BIOES, BILOU or BMES, and `tag.spelled(letters)` writes them as `:bioes`, `:bilou` or `:bmes`. A text with a carriage return or line feed isn't a tag, and the message shows those as `\r` and `\n`. Other whitespace is part of the label.

Each convention marks different edges. These rows all tag `PER 0..2`, `PER 2..3` and `LOC 3..4`.

| Convention | Tags | What it marks |
|-|-|-|
| `:io` | `I-PER I-PER I-PER I-LOC` | No edges, so the two people merge, which is a loss |
| `:iob1` | `I-PER I-PER B-PER I-LOC` | A start that touches a span with the same label |
| `:bio` (IOB2) | `B-PER I-PER B-PER B-LOC` | Every start |
| `:ioe1` | `I-PER E-PER I-PER I-LOC` | An end that touches a span with the same label |
| `:ioe2` | `I-PER E-PER E-PER E-LOC` | Every end |
| `:bioes` (BILOU, BMES) | `B-PER E-PER S-PER S-LOC` | Every start and end |

## The other jobs
demo/main.stet is a longer program, which repairs some tags and carries their spans to word pieces.

### Repairing
`repair(tags, convention, policy)` never fails. It returns possible `tags`, their `spans`, and the `repairs`, one for each tag that changed. The policy says what becomes of a run of tags that starts with a stray continuation, or is left unfinished.

| Policy | `B-PER I-LOC O I-ORG` in BIO becomes | The run |
|-|-|-|
| `:keep` | `B-PER B-LOC O B-ORG` | is a span of its own |
| `:drop` | `B-PER O O O` | is put outside |
| `:join` | `B-PER I-PER O B-ORG` | joins a neighbor that only its label parts it from, and is otherwise kept |

A joined span has its first run's label, or in IOE2 its last run's.

### Renaming
`rename(tags, convention, pairs)` gives the tags new labels. Each label is looked up once among the `(old, new)` pairs, so two can be swapped. Its first pair is used, and if it has none, it stays. For more than a few hundred pairs, make a `LabelTable` once and call `rename_by_table`, which has the same answers and failures.

```stet
import local/tagging { LabelTable }

fn main() {
  tags = tagging.parse_tags(["I-PERSON", "O", "I-GPE", "I-LOC"])
  pairs: List<(Text, Text)> = [("PERSON", "PER"), ("GPE", "LOC")]
  Console.print("{tagging.rename(tags, :iob1, pairs)}")

  names = LabelTable(pairs)
  _ = tagging.rename_by_table(tags, :io, names) catch e { Console.print("{e}") }
}
```

It prints:

```text
[I-PER, O, I-LOC, B-LOC]
the span LOC 3..4 can't be told apart from LOC 2..3
```

Every span keeps its edges. Where two that touch get the same label, IOB1 and IOE1 mark the edge between them, and IO fails. The call first fails as `decode` does. Next comes a `Loss` for the first span that would get a bad label, and last one for the leftmost two that IO would merge. The spans in a loss have their new labels.

### Carrying
`carry(spans, source, target, edges)` moves spans from one division of the material to another. `source` and `target` give each item's `Extent`, which is its `start` and `end` in any one unit. Extents may leave gaps or overlap, and empty ones, such as `[CLS]` at 0..0, may stand anywhere.

A span's edges match if the target items that share its material start and end just where it does, and no source item outside it shares any. If they don't match, `edges` decides.

| Edges | The span |
|-|-|
| `:expand` | takes every item that shares its material |
| `:shrink` | takes only the items that lie wholly within it, and share nothing with its neighbors in the source |
| `:refuse` | makes the call fail with a `Mismatch`, which has the span's index and its own extent |

The call returns the new `spans`, and the `adjustments`, one for each span that didn't match. A span that's left with no item is dropped, and listed. Before any mismatch, it fails with `OutOfRange` for a span, and then with `OutOfOrder` if the source's extents go backward, or else the target's.

### Spreading and gathering
These two calls are for a model that reads pieces of words. `spread` turns spans over the words into training tags for the pieces, and `gather` turns the model's tags back into spans.

```stet
import local/tagging { Extent, Span }

fn main() {
  // "Ada Lovelace", and the pieces "[CLS]", "Ada", " Love" and "lace".
  words = [Extent { start: 0, end: 3 }, Extent { start: 4, end: 12 }]
  pieces = [(0, 0), (0, 3), (3, 8), (8, 12)].map(((start, end)) => Extent { start, end })

  // For training, tag each word's first piece, and mask the rest.
  training = tagging.spread([Span { start: 0, end: 2, label: "PER" }], words, pieces, :bio, :first)
  Console.print(training.tags.map(tag => tag?.spelled() else "-").join(" "))
  Console.print("trimmed: {training.trims}")

  // For prediction, let all of a word's pieces vote.
  predicted = tagging.parse_tags(["O", "B-PER", "I-PER", "I-LOC"])
  gathered = tagging.gather(predicted, words, pieces, :bio, :all, :keep)
  Console.print("{gathered.spans}, disputed: {gathered.disputed}, doubtful: {gathered.doubtful}")
}
```

It prints:

```text
- B-PER I-PER -
trimmed: []
[PER 0..2], disputed: [1], doubtful: []
```

A piece belongs to the word with which it shares the most material, the earliest on a tie, or to none if it shares none. Both calls list the `unseen` words, which have no piece. Under the mode `:first` only each word's first piece counts, and under `:all` all of its pieces do.

`spread(spans, words, pieces, convention, mode)` tags the pieces that count as one sequence, and masks the others with `none`. A span is trimmed to run from its first seen word to its last, or dropped if it has none. Each of the `trims` has such a span's `index`, and what's `kept` of it.

`gather(tags, words, pieces, convention, mode, policy)` takes a tag for every piece, and ignores those that don't count. A seen word gets the label that most of its counted pieces have, outside included, and the first on a tie. It marks a start if the first piece with that label does, and an end if the last one does. The seen words' tags are then repaired as one sequence, which gives the `spans` and `repairs`. A word is `disputed` unless its counted pieces are all outside, or all have one good label, with no start marked after the first and no end before the last. All those positions are among all the words. The `doubtful` spans, listed by their positions in `spans`, are those that meet one of gathering's [two limits](#limits).

Both calls first fail with `OutOfRange` for a span, or with `WrongCount` unless there's one tag for each piece. Next comes `OutOfOrder`, with the words as the source and the pieces as the target. Last, `spread` refuses whatever `encode` would over the words, and then the leftmost two spans that IO would merge because only unseen words part them.

## Limits
**Labels**
- A label can be any value that owns its data, can be copied and has `==`. A `LabelTable` needs a type that can be a Map's key, so use `rename` for floats, sets, maps and records with their own `equals`.
- A label that doesn't equal itself, such as NaN, is a `:bad_label`. Encoding reports it as a loss, `decode` refuses it, `repair` puts its item outside, `rename` won't give it to a tag, and in `gather` it votes for outside.
- If your labels can be equal and still differ, as when `==` ignores case, one may replace another in a span without being listed.
- If your program says `must not panic`, that covers your label's `==` too. So there it can't be a recursive type, or have an `equals` that may panic.
- Renaming MISC to O gives `B-O`, whose label is O. To put a label outside, `decode` the tags, filter the spans and `encode` them.
- Renaming never merges spans. To merge them in IO, `decode` the tags, relabel the spans and call `encode_lossy`.

**Extents**
- Each call takes one text. A sentence pair whose offsets start again isn't always refused.
- `carry` only compares a span's two edges. So even under `:refuse`, and without being listed, a span may lose a middle word that the target lacks, or take in one that the source lacks.
- In `carry`, any difference in offsets is a mismatch, and so is an edge between two pieces of one character. If your tokenizer counts the space before a word as part of its piece, trim those extents first.
- Two spans that expand into one item overlap, which `encode` then reports.

**Gathering** has two limits where the input can't settle the right span. It still returns its span, and lists it as doubtful.
- A span may stop short of its own pieces, since a piece only belongs to one word. It's doubtful if a piece of one of its words, whether that counts or not, shares material with a word outside it.
- A span may run across any amount of text that the model never saw. It's doubtful if one of its words has material, and shares none with any piece.

If your words are finer than your pieces, repair the pieces' tags, and carry those spans by expanding.

```stet
import local/tagging { Extent }

fn main() {
  // Five words of one character each, in three pieces. The model tagged four characters.
  words = List.filled_by(5, at => Extent { start: at, end: at + 1 })
  pieces = [(0, 2), (2, 4), (4, 5)].map(((start, end)) => Extent { start, end })
  predicted = tagging.parse_tags(["B-LOC", "I-LOC", "O"])

  gathered = tagging.gather(predicted, words, pieces, :bio, :all, :keep)
  for k in gathered.doubtful { Console.print("doubtful: {gathered.spans[k]}") }

  repaired = tagging.repair(predicted, :bio, :keep)
  Console.print("carried: {tagging.carry(repaired.spans, pieces, words, :expand).spans}")
}
```

It prints:

```text
doubtful: LOC 0..3
carried: [LOC 0..4]
```

**Time and memory**
- `gather` goes through all the words that it's given, as `spread` does. For a long text in windows, pass only each window's words. Positions then count from that window's first word.
- A million pieces of ordinary text are spread and gathered in under a second. The time is quadratic if many pieces all overlap the same many words, or if one word has many pieces with many different labels.
- `rename` searches its pairs once for each span. A million spans take about half a second with fifty pairs, and minutes with a million. By a `LabelTable`, a million pairs take under half a second.
- Encoding, decoding, repairing and carrying take linear time, apart from a sort in encoding and binary searches in carrying. Ten million items and four million spans in order took each under two seconds. With the spans shuffled, encoding took just over two and carrying about fifteen, so sort a list that long first.
- Each tag holds a copy of its label.

## What's proved
Stet proves these for every input whose labels are Text.

- **Each conversion keeps its rules.** Encoding, decoding, repairing, renaming, carrying, spreading and gathering return just the tags, spans and lists that their sections describe. They fail for just those reasons, in that order, and name the first thing at fault.
- **Spans come back.** Whatever `encode` accepts comes back exactly from `decode`, in order. It accepts any spans that are in range, have items and don't overlap, except neighbors with the same label in IO.
- **Nothing is lost silently.** After `encode_lossy`, every span comes back as it was, or is named in a loss. Every loss is true of the tags, and the spans that come back and the losses add up to the number that you gave.
- **A repair invents nothing.** It leaves a possible sequence alone, and puts no outside item in a span. Only `:drop` takes an item out, and only `:join` relabels one. A span whose own tags are all possible keeps its items and its label, though it may take in a neighbor.
- **Renaming keeps every span.** None is merged, split, moved or dropped, and an empty table leaves a possible sequence unchanged.
- **Carrying moves no edge silently.** Expanding loses no target item that shares the span's material, and shrinking takes nothing beyond its edges. Only a listed expansion takes a neighbor's material, and two spans only come to overlap if both are listed as expanded. A span that isn't listed starts and ends where it did, and can be carried back to the items that it had, apart from empty ones at its edges.
- **Spread spans come back.** The unmasked tags are a possible sequence. Gathered with the same convention and mode, the spans come back in order, exactly or just as listed. Nothing is repaired or disputed, whatever the policy and whatever tags are on the masked pieces.
- **Gathered spans can be encoded** in the same convention, whatever the model predicts, and none starts or ends on an unseen word. One that isn't doubtful has every word that its own pieces cover, and some piece covers each of its words that isn't empty.
- **Tags read back.** `parse_tag` reads every tag that `spelled` writes, unless its label has a line end, and accepts no other text. `parse_tags` reads each text in the same way, or names the first that isn't a tag, in a message that has no line end.
- **No call panics,** unless memory runs out, you give a negative `size`, or you call `span.of` with a span that doesn't lie within the items.

The first of these is also proved for Int labels and a simple variant, except of `rename_by_table`. With any label, your own release proves that no call panics. It can also rely on how many tags a call returns, and on its spans and listed positions being in range, to prove that your indexes are safe. A claim of your own may need more than that, which may be false of a label such as NaN, or too hard to prove for it. With floats, that includes a claim that gathered spans are in range.

The proofs rest on the definitions in src/specs/. Those and the tests' models are this package's own reading of the conventions, and weren't compared with another tool.

## What's only tested
- Other types of label are only tested, as is all that happens to a bad label. Floats and tuples are tried on drawn inputs, and sets, maps and records with their own `equals` on one input for each call.
- test/release.sh checks that a program can be released, even if it says `must not panic`, with twelve types of label.
- Tests alone check which letter stands for which mark, the wording of messages, what `span.of` returns, and the examples on this page.
- Speed is tested on 200,000 items, which would stall a call that took quadratic time. The `time_` scripts in test/ give renaming a million tags, and spreading and gathering a million pieces, five seconds each.

The tests also compare every conversion with a plain model, on small inputs under each convention and policy. Encoding, repairing, spreading and gathering are compared on drawn inputs too. To run all the checks, use `stet prove`, and then `stet test --scripts`.
