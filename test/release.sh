#!/bin/sh
# Releases and runs programs that import this package. Part of a generic call is only checked for
# its caller's type of label, so the package's own proofs and release don't show that this works.
set -eu

package=$PWD
work=$(mktemp -d)
trap 'rm -rf "$work"' EXIT
cd "$work"
stet new importer tool empty
cd importer
stet add "$package" local/tagging

# Releases the program on standard input, and expects it to print $1.
expect_release() {
  cat > src/main.stet

  # Such a guard in the package would have each release try the claims about labels.
  if stet check -v 2>&1 | grep '^deps.*left to the prover of claims'; then exit 1; fi

  stet release --time-limit 120
  printed=$(out/main)
  if [ "$printed" != "$1" ]; then
    printf 'expected:\n%s\nprinted:\n%s\n' "$1" "$printed" >&2
    exit 1
  fi
}

expect_release '[B-0.5]' <<'END'
import local/tagging { Tag }

fn main() {
  tags = [Tag<F64>.marked(:inside, 0.5)]
  Console.print("{tagging.repair(tags, :bio, :keep).tags}")
}
END

every_call=$(cat <<'END'
import local/tagging { Extent, LabelTable, Span, Tag }

const two_words = [Extent { start: 0, end: 3 }, Extent { start: 4, end: 12 }]

type Kind = person | place

type Caseless { name: Text }

Caseless is Equal {
  fn equals(self, other: Self) -> Bool { @name.equals_no_case_ascii(other.name) }
}

Caseless is Shown {
  fn text(self) -> Text { @name }
}

// Its `==` keeps none of the usual laws.
type Lawless { rank: Int }

Lawless is Equal {
  fn equals(self, other: Self) -> Bool { @rank != 0 and @rank <= other.rank }
}

Lawless is Shown {
  fn text(self) -> Text { "{@rank}" }
}

// Returns the first tag that each call wrote, and the size of each span that one found. It indexes
// the answers, which a program that forbids panics has to prove safe.
fn make_every_call<L: Equal + Copy + Owned + Shown>(label: L, words: [Extent]) -> List<Text> {
  require words.size >= 2

  spans = [Span { start: 0, end: 2, label }]
  tags = tagging.encode(spans, words.size, :bio)
  lossy = tagging.encode_lossy(spans, words.size, :bio).tags
  training = tagging.spread(spans, words, words, :bio, :all)
  renamed = tagging.rename(tags, :bio, [(label, label)])
  repaired = tagging.repair(tags, :bio, :keep)
  carried = tagging.carry(spans, words, words, :refuse)
  gathered = tagging.gather(tags, words, words, :bio, :all, :keep)

  var lines: List<Text> = ["tags:"]
  for tag in [tags[0], lossy[0], training.tags[0] else :outside, renamed[0], repaired.tags[0]] {
    lines.push(tag.spelled())
  }

  for span in tagging.decode(tags, :bio) { lines.push("{span.of(words).size}") }
  for span in repaired.spans { lines.push("{span.of(words).size}") }
  for span in carried.spans { lines.push("{span.end}") }
  for span in gathered.spans { lines.push("{span.of(words).size}") }
  for change in repaired.repairs { lines.push("repaired: {tags[change.at]}") }
  for each in carried.adjustments { lines.push("adjusted: {spans[each.index]}") }
  for each in training.trims { lines.push("trimmed: {spans[each.index]}") }
  for word in training.unseen { lines.push("unseen: {words[word]}") }
  for change in gathered.repairs { lines.push("repaired: {words[change.at]}") }
  for word in gathered.disputed { lines.push("disputed: {words[word]}") }
  for word in gathered.unseen { lines.push("unseen: {words[word]}") }
  for k in gathered.doubtful { lines.push("doubtful: {gathered.spans[k]}") }
  lines
}

fn try_label<L: Equal + Copy + Owned + Shown>(label: L) {
  lines = make_every_call(label, two_words) catch e { return Console.print("{e}") }
  tag = "B-{label}"
  if lines != ["tags:", tag, tag, tag, tag, tag, "2", "2", "2", "2"] { Console.print("{lines}") }
}

fn try_key<L: Key + Copy + Owned + Shown>(label: L) {
  try_label(label)
  tags = [Tag<L>.marked(:begin, label)]
  renamed = tagging.rename_by_table(tags, :bio, LabelTable([(label, label)])) catch e {
    return Console.print("{e}")
  }

  if renamed[0] != tags[0] { Console.print("{renamed}") }
}

// A claim of the program's own makes a release look further into the package, and so does showing
// that carried spans are in range. That takes some seconds for each label, so only two try it.
fn try_claiming<L: Equal + Copy + Owned + Shown>(label: L, words: [Extent]) -> Int {
  require words.size >= 2
  claim if succeeds { result >= words.sum(_ => 1) }

  carried = tagging.carry([Span { start: 0, end: 1, label }], words, words, :refuse)
  for span in carried.spans { Console.print("{span.of(words)}") }
  max(make_every_call(label, words).size, words.size)
}

fn try_labels() {
  try_label(0.5)
  try_label(F32(0.5))
  try_label(Set<Text>.of(["PER"]))
  try_label(Map<Text, Text>.of_pairs([("kind", "PER")]))
  try_label<(Text, F64)>(("PER", 0.5))
  try_label<List<F64>>([0.5])
  try_label(Caseless { name: "Per" })
  try_label(Lawless { rank: 1 })
  try_key<Text>("PER")
  try_key(7)
  try_key(Kind.person)
  _ = try_claiming(0.5, two_words) catch e { Console.print("{e}") }
  _ = try_claiming(Caseless { name: "Per" }, two_words) catch e { Console.print("{e}") }
  Console.print("{tagging.parse_tags(["B-PER"])}") catch e { Console.print("{e}") }
}
END
)

expected='[0..3]
[0..3]
[B-PER]'

expect_release "$expected" <<END
must not panic
$every_call

fn main() { try_labels() }
END

# Comparing two values of a recursive type can use up the stack, so this program allows panics.
expect_release "$expected" <<END
$every_call

type Nested = leaf(Text) | under(List<Nested>)

fn main() {
  try_labels()
  try_key(Nested.under([:leaf("PER")]))
}
END
