# Reviews

## 2027-01-09, at 339b2b4
**No bug found.**

### What was tried
All of it went through a separate program that imports the package.
- 420,000 drawn calls of `decode`, `encode`, `encode_lossy`, `repair`, `rename`, `carry`, `spread` and `gather`, against a separate model of the rules in README.md and NOTES.md. No answer or failure differed. They covered every convention, policy and mode, ties, empty, overlapping and unordered extents, and offsets at both ends of Int. The labels were texts, floats, optionals, lists, variants, sets and a record with its own `equals`, and some held NaN.
- The ticket's six cases, the README's three examples, the demo, and odd tags such as `B--`, `B-O`, `O-PER` and one after a byte order mark.
- Speed. A million tags are renamed by fifty pairs in 0.2 s, and a million pieces are spread and gathered in 0.4 s.
- Importers that say `must not panic`, with nine types of label, and each gap that README.md or NOTES.md names.

### For the owner to decide
None of these breaks a written rule, but each could hurt a user. The worst come first.
1. **Should `carry` report a difference in the middle of a span?** Take one span over all of the source. From `0..3, 4..7, 8..11` to `0..3, 8..11`, it loses its middle word. The other way round, it takes in a word that it never had, even under `:shrink`. Neither is listed, and `:refuse` passes both. NOTES.md allows it, but rules 5 and 6 read as if it couldn't happen.
2. **Should `gather` join a span across any number of unseen words?** With 1,000 words, and pieces for just the first and the last, `I-PER I-PER` in IO gives `PER 0..1000`. So does `B-PER O I-PER` in BIO, where the `O` is on a `[SEP]` between them. Nothing is repaired or disputed, and only `unseen` hints at it. A text whose middle was cut out to fit a model could do this.
3. **Should `parse_tag` refuse a label that ends in a carriage return?** `B-PER`, `I-PER\r` is read as two labels, so `repair` gives two spans under `:keep` and cuts the name short under `:drop`. `I-PER`, `I-PER\r` decodes in IO as two spans, with no warning. `O\r` is refused, so a whole file with such line ends would be noticed.
4. **Does `rename` have to be fast with a large table?** A million tags with 200,000 spans took 0.4 s with 5,000 pairs, 5 s with 50,000, and 176 s with a million, as a table of linked entities might have. The ticket only asks for fifty.
5. **Should `rename` fail in IO when two touching spans get one label?** `I-GPE I-LOC` with GPE to LOC does. That follows SPEC.md, but the ticket lists no such failure. It's the open question in NOTES.md.
6. **Should a program that says `must not panic` be able to use any label?** `stet prove` fails on it if it repairs, spreads or gathers with labels of `F64` or `Set<Int>`, or repairs or gathers with a record that has its own `equals`. README.md only named repairing and gathering floats. No call was seen to panic.
7. **May labels that are equal, but not the same, replace each other?** If a label's `equals` ignores case, `repair` turns `B-Per I-PER` in BIO into `B-PER I-PER`, and lists nothing.
8. **Should a word that's cut short be listed?** With the word `0..8` and the one piece `0..4`, `spread` tags that piece `S-PER` in BIOES, and lists no trim.

The two quadratic cases that README.md names need unlikely input. `gather` took 7 s on one word with 100,000 pieces that all had different labels, and 13 s on 100,000 pieces that each covered the same 100,000 words.
