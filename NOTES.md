# Notes

## Open questions
SPEC.md is a short brief. These are the answers that were chosen where it's silent.

- **Which label is impossible when a span is never finished?** The last one of that span, so `B-PER O` in BIOES names `B-PER`, and not the `O` after it.
- **What is a mismatched edge?** Any difference in offsets. The package never sees the material, so a piece that includes the space before its word doesn't match that word.
- **May expanding make two spans overlap?** Yes, if they share a piece. Each span is carried by itself, both are listed as resized, and turning them into labels reports the overlap.
- **Which of two overlapping spans does a lossy conversion keep?** The one that starts first, then the longer, then the earlier in the list.

## Rules that must always hold
1. Spans that don't overlap come back from a round trip exactly as they were, even neighbors with the same label.
2. If a convention can't express one of my spans, I'm told which. Nothing is merged or dropped silently.
3. Strict conversion accepts every possible sequence. Of any other, it names the first impossible label, and repairs nothing.
4. A repaired sequence is a possible one, every label that was changed is listed, and a possible sequence is left alone.
5. Expanding loses nothing that the new division has of my span, shrinking takes in nothing from outside it, and refusing never moves an edge.
6. Every span that was resized or dropped on its way to another division is listed.
