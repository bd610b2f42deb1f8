# Notes

## Rules that must always hold
1. Spans that don't overlap come back from a round trip exactly as they were, even neighbors with the same label.
2. If a convention can't express one of my spans, I'm told which. Nothing is merged or dropped silently.
3. Strict conversion accepts every possible sequence. Of any other, it names the first impossible label, and repairs nothing.
4. A repaired sequence is a possible one, every label that was changed is listed, and a possible sequence is left alone.
5. Expanding loses nothing that the new division has of my span, shrinking takes in nothing from outside it, and refusing never moves an edge.
6. Every span that was resized or dropped on its way to another division is listed.
7. The tags that spread leaves unmasked are a possible sequence. If I gather them with the same convention and mode, my spans come back exactly, or trimmed or dropped just as listed. Nothing is repaired or disputed, whatever the policy and whatever tags I put on the masked pieces.
8. Whatever the model predicts, strict encoding over the words accepts the gathered spans, in the same convention.
9. If a gathered span leaves out a word that its own pieces cover, or takes in one that no piece covers, I'm told which span. Empty words don't count.
10. After renaming, an item that was outside stays outside, and every other item has the label that the table gives it, or else its own. An empty table gives a possible sequence back unchanged.
11. If my program runs with a type of label, this package doesn't keep it from being released.

## Other rules

### Tags as text
- A tag with no hyphen, such as `B`, has the empty label. `B-` and lower-case letters aren't tags.
- A `NotATag` holds the text as it was given. Its message doesn't escape a backslash, so `\r` there may also have been a backslash and a letter.

### Faults and repairs
- When a span is never finished, its last tag is the impossible one. So `B-PER O` in BIOES names `B-PER`.
- A bad label is reported before any other fault or cause, unless its span is empty. Next comes a foreign mark, and a tag is stray before it's unfinished. So a lone `I-PER` in BIOES is stray.
- Every policy reads a foreign or needless mark for what it says about the span's edges, and rewrites it. So `S-PER` becomes `B-PER` in BIO, and `B-PER B-PER` becomes one span in IO.
- In IO, IOB1 and IOE1 a change of label starts a new span, so nothing is stray and the policies agree.
- `:join` doesn't reach across a tag with a bad label.

### Carrying
- Carried spans stay in the order that they were given, and their labels are never looked at.
- A carried span never starts or ends on an empty item. One that has no material at all is a mismatch.
- A target item that reaches across a span's edge is a mismatch, even if another stops just at that edge. So is a source item that does, such as a word marker `▁` that has the extent of the span's first character. Where items overlap, a span may be listed with the same extent before and after.
- For rule 6, spreading measures a span in words, and carrying measures it in material, including any gaps. So `Ada` on the piece `(Ada` isn't listed by `spread`, and is by `carry`.

### Spreading and gathering
- `spread` refuses what `encode` would even in a span that it would drop, and a dropped span doesn't keep two others from merging. A loss names the spans as they were given.
- Every list that `gather` returns is in order, as are the unseen words of `spread`.
