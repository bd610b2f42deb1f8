// Why a sequence of tags has only one reading.

part of tagging

// Two runs that share an item are the same run.
proof fn same_run<L: Equal + Owned>(a: Span<L>, b: Span<L>, tags: [Tag<L>]) {
  require is_run(a, tags), is_run(b, tags), b.start <= a.start < min(a.end, b.end)
  claim a == b

  prove has_label(tags, a.start, a.label) and has_label(tags, a.start, b.label)
  prove a.start == b.start
  prove if a.end < b.end { continues(tags, a.end) }
  prove if b.end < a.end { continues(tags, b.end) }
}

proof fn run_is_listed<L: Equal + Owned>(run: Span<L>, runs: [Span<L>], tags: [Tag<L>]) {
  require run.start < run.end, is_run(run, tags), are_runs(runs, tags)
  claim runs.has(run)

  prove has_label(tags, run.start, run.label)
  prove is_covered(run.start, runs)

  if runs.first_where(each => each.start <= run.start < each.end) is some(cover) {
    same_run(run, cover, tags)
  }
}

internal proof fn runs_are_unique<L: Equal + Owned>(a: [Span<L>], b: [Span<L>], tags: [Tag<L>]) {
  require are_runs(a, tags), are_runs(b, tags)
  claim a == b

  prove every run in a { b.has(run) } by { run_is_listed(run, b, tags) }
  prove every run in b { a.has(run) } by { run_is_listed(run, a, tags) }

  same_members_sorted(a, b, (x, y) => x.start < y.start)
}
