# Notes

## Open questions
- **May a program that says `must not panic` use a recursive type of label?** Its release refuses that, in every call that compares labels. Stet counts `==` on such a type as a possible panic wherever it's written, as it does an `equals` that may panic. Without that line, the program is released.

## Rules that must always hold
1. Spans that don't overlap come back from a round trip exactly as they were, even neighbors with the same label.
2. If a convention can't express one of my spans, I'm told which. Nothing is merged or dropped silently.
3. Strict conversion accepts every possible sequence. Of any other, it names the first impossible label, and repairs nothing.
4. A repaired sequence is a possible one, every label that was changed is listed, and a possible sequence is left alone.
5. Expanding loses nothing that the new division has of my span, shrinking takes in nothing from outside it, and refusing never moves an edge.
6. Every span that was resized or dropped on its way to another division is listed.
7. If I spread spans and gather the result with the same convention and mode, they come back exactly, or trimmed or dropped just as listed. Nothing is repaired or disputed, whatever the policy and whatever tags I put on the masked pieces.
8. The tags that spread leaves unmasked are a possible sequence.
9. Whatever the model predicts, strict encoding over the words accepts the gathered spans, in the same convention.
10. After renaming, an item that was outside stays outside, and every other item has the label that the table gives it, or else its own.
11. Renaming with an empty table gives a possible sequence back unchanged.
12. If my program runs with a type of label, this package doesn't keep it from being released.
13. If a gathered span leaves out a word that its own pieces cover, or takes in one that no piece covers, I'm told which span. Empty words don't count.

## Other rules
- When a span is never finished, its last tag is the impossible one. So `B-PER O` in BIOES names `B-PER`.
- Only reading refuses a line end. Any other call takes a label that has one, and `spelled` writes it as it is.
- A `NotATag` holds the text as it was given. Its message doesn't escape a backslash, so `\r` there may also have been a backslash and a letter.
- Of two spans that overlap, a lossy conversion keeps the one that starts first, then the longer, then the earlier in the list.
- When IO merges neighbors, each span after the first is a loss, which names the span before it. The first is no loss, though it comes back longer.
- In carrying, any difference in offsets is a mismatched edge, even the space before a word.
- So is an edge between two source items that overlap. If a word marker such as `▁` has the extent of the next character, a span that leaves the marker out is refused, or shrinks by that character.
- Only a carried span's two edges are compared, and its extent includes any gaps. So even `:refuse` passes a span whose middle the target lacks, or takes in an item that lies in a gap.
- Expanding may make two spans overlap, if they share a piece. Both are listed, and encoding reports the overlap.
- A tag with a good label and several faults is reported for a foreign mark first, and as stray before unfinished. So a lone `I-PER` in BIOES is stray.
- Every repair policy reads a foreign or needless mark for what it says about the span's edges, and rewrites it. So `S-PER` becomes `B-PER` in BIO, and `B-PER B-PER` becomes one span in IO.
- A joined span has its first run's label, but its last run's in IOE2, where the end is the marked edge.
- In IO, IOB1 and IOE1 a change of label starts a new span, so nothing is stray and the policies agree.
- Encoding reports losses from left to right, and a span that's out of range before any loss.
- A tag with no hyphen, such as `B`, has the empty label. `B-` and lower-case letters aren't tags.
- A carried span never starts or ends on an empty item. One that has no material at all is a mismatch.
- Where target items overlap, one that reaches across a span's edge is a mismatch, even if another stops just at that edge.
- Where items overlap, a span may be listed with the same extent before and after.
- For rule 6, spreading measures a span in words, and carrying measures it in material. So `Ada` on the piece `(Ada` isn't listed by `spread`, and is by `carry`.
- Carried spans stay in the order that they were given.
- A label that doesn't equal itself is reported before any other fault or cause, unless its span is empty. A repair treats its item as outside, so `:join` doesn't reach across it. Carrying never looks at labels.

### Spreading and gathering
- A piece belongs to the word with which it shares the most material, the earliest on a tie, or to none if it shares none. A word with no piece is unseen, as an empty word always is. Both calls list the unseen words, in order.
- Under `:first` only each word's first piece counts, and under `:all` every piece that belongs to a word.
- Spread masks the pieces that don't count, and tags the others as one sequence, each span covering its words' counted pieces.
- It trims a span to run from its first seen word to its last, or drops it if it has none, and lists those spans in the order given. An unseen word in the middle of a span changes nothing.
- It refuses what `encode` refuses over the words, with the same failure, even in a span that it would drop. After that it refuses the leftmost two spans that would merge because only unseen words part them, naming them as given. A dropped span parts nothing.
- A word that its pieces only partly cover is seen, so it's neither trimmed nor a cause for doubt.
- All the pieces are taken for one text. If a sentence pair's offsets start again and happen not to go back, nothing is refused.
- Gather ignores the pieces that don't count. A seen word gets the label that most of its counted pieces have, outside included, and the one that comes first on a tie. A label that doesn't equal itself votes for outside.
- The word marks a start if the first piece with that label does, and an end if the last one does.
- The seen words' tags are repaired as one sequence, so a span may run across unseen words, but never starts or ends on one. Spans, repairs and disputed words are in order, by position among all the words.
- A word is disputed unless its counted pieces are all outside, or all have one good label, with no start marked after the first and no end before the last. So one bad label disputes its word, even on its only piece.
- An unseen word doesn't make its span doubtful if any piece touches it, however little, even a piece of another span's word.
- A span out of range or a wrong number of tags is reported first, then the words' extents as the source, then the pieces' as the target, and losses last.
- A million pieces of ordinary text take a few seconds at most. Each call goes through all the words that it's given, even if the pieces are only one window of them.

### Renaming
- Each label is looked up once, and the first pair that has it as the old label is used. A pair that no tag uses does no harm, even if it has a label that doesn't equal itself.
- Every span keeps its edges. Where two that touch end up with the same label, IOB1 and IOE1 mark the edge between them, so with GPE to LOC, `I-GPE I-LOC` becomes `I-LOC B-LOC` in IOB1. No other mark changes.
- IO refuses to merge two such spans, and names both.
- No table puts an item outside. With MISC to O, `B-MISC` becomes `B-O`, whose label is O.
- Tags that are impossible before renaming fail first, just as in `decode`. Next comes the first span that would get a label that doesn't equal itself, and last the leftmost two that IO would merge. Those two failures are a `Loss`, whose spans have their new labels.
- A million tags with a table of fifty pairs take a few seconds at most. With text labels, so do a million tags and a `LabelTable` of a million pairs, even if every span has a different label.
