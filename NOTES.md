# Notes

## Open questions
SPEC.md is a short brief. These are the answers that were chosen where it's silent.

- **Which label is impossible when a span is never finished?** The last one of that span, so `B-PER O` in BIOES names `B-PER`, and not the `O` after it.
- **What is a mismatched edge?** Any difference in offsets. The package never sees the material, so a piece that includes the space before its word doesn't match that word.
- **Is an edge between two source items that overlap a mismatch?** Yes, since the span would otherwise take in its neighbor's material unlisted. The cost is that if a word marker such as `▁` has the extent of the next character, a span that leaves the marker out is refused, or shrinks by that character. The alternative is to refuse divisions that overlap.
- **May expanding make two spans overlap?** Yes, if they share a piece. Each span is carried by itself, both are listed, and turning them into labels reports the overlap.
- **Is it a mismatch if the target lacks material in the middle of a span?** No. A span's extent runs from its first item with material to its last, gaps included, and only those two edges are compared. So even `:refuse` passes a span whose middle word the tokenizer dropped, or takes in an item that lies in a gap. The alternative is to compare all of the material, which would refuse a span wherever one division keeps the spaces and the other doesn't.
- **When IO merges neighbors, is the first of them a loss too?** No. There's one loss for each span after the first, and it names the span before it. So a span that isn't any loss's `span` may still come back longer. The alternative is a loss for each of them.
- **Is whitespace part of a label?** Yes. `parse_tag` trims nothing, so `I-PER` with a carriage return after it has another label than `I-PER`, and a repair may cut a span there. The alternative is to refuse such a text.
- **Which of two overlapping spans does a lossy conversion keep?** The one that starts first, then the longer, then the earlier in the list.

## Rules that must always hold
1. Spans that don't overlap come back from a round trip exactly as they were, even neighbors with the same label.
2. If a convention can't express one of my spans, I'm told which. Nothing is merged or dropped silently.
3. Strict conversion accepts every possible sequence. Of any other, it names the first impossible label, and repairs nothing.
4. A repaired sequence is a possible one, every label that was changed is listed, and a possible sequence is left alone.
5. Expanding loses nothing that the new division has of my span, shrinking takes in nothing from outside it, and refusing never moves an edge.
6. Every span that was resized or dropped on its way to another division is listed.

## Other rules
- A tag with a good label and several faults is reported for a foreign mark first, and as stray before unfinished. So a lone `I-PER` in BIOES is stray.
- Every repair policy reads a foreign or needless mark for what it says about the span's edges, and rewrites it. So `S-PER` becomes `B-PER` in BIO, and `B-PER B-PER` becomes one span in IO.
- A joined span has its first run's label, but its last run's in IOE2, where the end is the marked edge.
- In IO, IOB1 and IOE1 a change of label starts a new span, so nothing is stray and the policies agree.
- Encoding reports losses from left to right, and a span that's out of range before any loss.
- A tag with no hyphen, such as `B`, has the empty label. `B-` and lower-case letters aren't tags.
- A carried span never starts or ends on an empty item. One that has no material at all is a mismatch.
- Where target items overlap, one that reaches across a span's edge is a mismatch, even if another stops just at that edge.
- Where items overlap, a span may be listed with the same extent before and after.
- Carried spans stay in the order that they were given.
- A label that doesn't equal itself is reported before any other fault or cause, unless its span is empty. A repair treats its item as outside, so `:join` doesn't reach across it. Carrying never looks at labels.
