# Reviews
The bug below has been fixed, and the owner has settled every question. README.md and NOTES.md say what holds today.

## 2027-01-09, at 339b2b4
**No bug found.**

### What was tried
All of it went through a separate program that imports the package.
- 420,000 drawn calls of `decode`, `encode`, `encode_lossy`, `repair`, `rename`, `carry`, `spread` and `gather`, against a separate model of the rules in README.md and NOTES.md. No answer or failure differed. They covered every convention, policy and mode, ties, empty, overlapping and unordered extents, and offsets at both ends of Int. The labels were texts, floats, optionals, lists, variants, sets and a record with its own `equals`, and some held NaN.
- The ticket's six cases, the README's three examples, the demo, and odd tags such as `B--`, `B-O`, `O-PER` and one after a byte order mark.
- Speed. A million tags are renamed by fifty pairs in 0.2 s, and a million pieces are spread and gathered in 0.4 s.
- Importers that say `must not panic`, with nine types of label, and each gap that README.md or NOTES.md names.

### For the owner to decide
None of these breaks a written rule, but each could hurt a user. The worst come first.
1. **Should `carry` report a difference in the middle of a span?** Take one span over all of the source. From `0..3, 4..7, 8..11` to `0..3, 8..11`, it loses its middle word. The other way round, it takes in a word that it never had, even under `:shrink`. Neither is listed, and `:refuse` passes both. NOTES.md allows it, but rules 5 and 6 read as if it couldn't happen.
2. **Should `gather` join a span across any number of unseen words?** With 1,000 words, and pieces for just the first and the last, `I-PER I-PER` in IO gives `PER 0..1000`. So does `B-PER O I-PER` in BIO, where the `O` is on a `[SEP]` between them. Nothing is repaired or disputed, and only `unseen` hints at it. A text whose middle was cut out to fit a model could do this.
3. **Should `parse_tag` refuse a label that ends in a carriage return?** `B-PER`, `I-PER\r` is read as two labels, so `repair` gives two spans under `:keep` and cuts the name short under `:drop`. `I-PER`, `I-PER\r` decodes in IO as two spans, with no warning. `O\r` is refused, so a whole file with such line ends would be noticed.
4. **Does `rename` have to be fast with a large table?** A million tags with 200,000 spans took 0.4 s with 5,000 pairs, 5 s with 50,000, and 176 s with a million, as a table of linked entities might have. The ticket only asks for fifty.
5. **Should `rename` fail in IO when two touching spans get one label?** `I-GPE I-LOC` with GPE to LOC does. That follows SPEC.md, but the ticket lists no such failure. It's the open question in NOTES.md.
6. **Should a program that says `must not panic` be able to use any label?** `stet prove` fails on it if it repairs, spreads or gathers with labels of `F64` or `Set<Int>`, or repairs or gathers with a record that has its own `equals`. README.md only named repairing and gathering floats. No call was seen to panic.
7. **May labels that are equal, but not the same, replace each other?** If a label's `equals` ignores case, `repair` turns `B-Per I-PER` in BIO into `B-PER I-PER`, and lists nothing.
8. **Should a word that's cut short be listed?** With the word `0..8` and the one piece `0..4`, `spread` tags that piece `S-PER` in BIOES, and lists no trim.

The two quadratic cases that README.md names need unlikely input. `gather` took 7 s on one word with 100,000 pieces that all had different labels, and 13 s on 100,000 pieces that each covered the same 100,000 words.

## 2027-01-09, second review, at 9c68cc4
**One bug found.** No call gave a wrong answer.

### Bug: with some types of label, a program that repairs, spreads or gathers can't be released
**Input.** In a project from `stet new DIR tool`, remove the sample's files from src/ and test/, add this package as `local/tagging`, and run `stet release` on this src/main.stet. The project has no `must` line or claim of its own.

```stet
import local/tagging { Tag }

fn main() {
  tags = [Tag<F64>.marked(:inside, 0.5)]
  Console.print("{tagging.repair(tags, :bio, :keep).tags}")
}
```

**The right answer** is a release that prints `[B-0.5]`. SPEC.md says "any items and label type". README.md says that a label "can be any value that owns its data, can be copied and has `==`", and says what `repair` and `gather` do with NaN. It only warns of a failed proof "if your program says `must not panic`", as does question 6 above, and this program doesn't.

**What happened.** `stet check`, `stet build` and `stet prove` pass, and `stet run` prints `[B-0.5]`, so nothing warns the user until they ship. Then `stet release` builds nothing, and says "FAILED: 2 claims aren't proved", at the package's src/encoding.stet:170 and src/repairing.stet:119. With `Int` and 5 in place of `F64` and 0.5, it's released.

These are the results of `stet release` on programs that each make one call. Every one of them works under `stet run`.

| Label | `repair` | `spread` | `gather` | The other five conversions |
|-|-|-|-|-|
| `F64` | fails | fails | fails | released |
| `Set<Text>` | fails | fails | fails | released |
| `Map<Text, Text>` | fails | fails | fails | released |
| A record whose `equals` ignores case | fails | released | fails | released |

With the last three labels, `repair` and `gather` fail with another message: "This index may be out of range, and `must not panic` covers it. This is in package `local/tagging`. Its author needs to fix it."

A program that calls every conversion also fails with `F32`, and with `(Text, F64)`, such as a name with its score. It's released with `Text`, `Text?`, `List<Text>`, `(Text, Int)`, `u8` and `Frozen<Int>`.

### What else was tried
- 670,000 calls through an importer that was built for Python, compared with each other and not with a model of the notes. Inputs were mirrored, joined by an `O`, padded, shuffled, scaled, shifted and renamed twice. The only difference was the documented one, that `:join` in BIOES takes the first run's label.
- On every sequence of up to four tags with two labels, `:keep` found the same spans as conlleval's rules, leaving out foreign marks in IO. On those without foreign marks, `:drop` found the same as a strict pattern for BIO, IOE2 and BIOES. Both were written from memory, since no such tool was at hand.
- 250,000 of those calls gave the same answers in optimized, development and JavaScript builds. The package's tests pass as JavaScript and as Wasm.
- Round trips under `stet run` with fifteen more types of label, `stet prove deps` in an importer, and `stet release` of the package itself.
- Offsets like those that tokenizers give for sentence pairs, windows, padding, contractions and text without spaces. Times with labels of 1 KB, and with many calls on one text.

### For the owner to decide
None of these breaks a written rule.
1. **Should `gather` end a span in the middle of its last piece?** With five words of one character each, the pieces `0..2, 2..4, 4..5` and `B-LOC I-LOC O`, it gives `LOC 0..3`, though the model tagged four characters. Only `unseen` hints at it. This would be common where the words are finer than the pieces, as with Chinese that's tagged by character.
2. **Should there be a way to rename a label to outside?** With MISC to O, the natural way to ask, `B-MISC I-MISC` becomes `B-O I-O`. That's a span labeled O, which a model would then be trained on.
3. **Should two pieces with the same extent, on each side of a `[SEP]`, be taken for one text?** The offsets of a sentence pair start again at 0, which is usually refused as out of order. But with a first sentence of one piece, as in `0..0, 0..3, 0..0, 0..3, 4..9`, `spread` under `:first` tags that piece for the word `0..3`, and masks the word's own. Nothing is listed.
4. **Does a long text have to be fast when it's gathered a window at a time?** With a million words, and all of them passed with each window of 512 pieces, it took 70 s. One call on all the pieces took 0.5 s. README.md doesn't say to pass only the window's words.
