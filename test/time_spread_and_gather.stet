// Spreads and gathers a million pieces of ordinary text, which should take a few seconds at most.
import tagging { Extent, Mode, Span }
import ./timing { timed }

const piece_count = 1_000_000

fn main() {
  // A word has one to three pieces, and the first has the space before it. Every other word is a
  // span.
  var words = List<Extent>(), pieces = List<Extent>(), spans = List<Span<Text>>(), end = 0
  while pieces.size < piece_count {
    if words.size % 2 == 0 {
      spans.push(Span { start: words.size, end: words.size + 1, label: "PER" })
    }

    start = end + 1
    for _ in 0..=words.size % 3 {
      pieces.push(Extent { start: end, end: end + 4 })
      end += 4
    }

    words.push(Extent { start, end })
  }

  for mode in [Mode.first, :all] {
    gathered = timed("Spreading and gathering {pieces.size} pieces under {mode.name}", () => {
      spread = tagging.spread(spans.reversed(), words, pieces, :bioes, mode)
      tags = spread.tags.map(tag => tag else :outside)
      tagging.gather(tags, words, pieces, :bioes, mode, :keep)
    })

    if gathered.spans != spans { panic("the spans didn't come back") }
    if not gathered.doubtful.is_empty() { panic("a span is doubtful") }
  }
}
