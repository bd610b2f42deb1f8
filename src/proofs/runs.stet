// Why a sequence of tags has only one reading.

part of tagging

// Two runs that share an item are the same run.
proof fn same_run<L: Equal + Owned>(a: Span<L>, b: Span<L>, tags: [Tag<L>]) {
  require is_run(a, tags), is_run(b, tags), b.start <= a.start < min(a.end, b.end)
  claim a == b

  prove has_label(tags, a.start, a.label) and has_label(tags, a.start, b.label)
  prove a.start == b.start
  prove if a.end < b.end { continues(tags, a.end) }
  prove if b.end < a.end { continues(tags, b.end) }
}

proof fn run_is_listed<L: Equal + Owned>(run: Span<L>, runs: [Span<L>], tags: [Tag<L>]) {
  require run.start < run.end, is_run(run, tags), are_runs(runs, tags)
  claim runs.has(run)

  prove has_label(tags, run.start, run.label)
  prove is_covered(run.start, runs)

  if runs.first_where(each => each.start <= run.start < each.end) is some(cover) {
    same_run(run, cover, tags)
  }
}

internal proof fn runs_are_unique<L: Equal + Owned>(a: [Span<L>], b: [Span<L>], tags: [Tag<L>]) {
  require are_runs(a, tags), are_runs(b, tags)
  claim a == b

  prove every run in a { b.has(run) } by { run_is_listed(run, b, tags) }
  prove every run in b { a.has(run) } by { run_is_listed(run, a, tags) }

  same_members_sorted(a, b, (x, y) => x.start < y.start)
}

// A convention has only one way to mark some spans.
proof fn tags_are_unique<L: Equal + Owned>(
  a: [Tag<L>],
  b: [Tag<L>],
  runs: [Span<L>],
  convention: Convention,
) {
  require a.size == b.size, are_runs(runs, a), are_runs(runs, b)
  require all_possible(a, convention), all_possible(b, convention)
  claim a == b

  prove every at in 0..a.size { a[at] == b[at] } by {
    read_alike(a, b, runs, at - 1)
    read_alike(a, b, runs, at)
    read_alike(a, b, runs, at + 1)
    prove is_possible(a, at, convention) and is_possible(b, at, convention)
  }
}

spec fn label_at<L: Owned>(tags: [Tag<L>], at: Int) -> L? {
  if 0 <= at < tags.size and tags[at] is :marked(_, label) { label } else { none }
}

proof fn read_alike<L: Equal + Owned>(a: [Tag<L>], b: [Tag<L>], runs: [Span<L>], at: Int) {
  require a.size == b.size, are_runs(runs, a), are_runs(runs, b)
  claim label_at(a, at) == label_at(b, at) and continues(a, at) == continues(b, at)

  if runs.first_where(run => run.start <= at < run.end) is some(run) {
    prove has_label(a, at, run.label) and has_label(b, at, run.label)
  }
}

proof fn possible_runs_stay_apart<L: Equal + Owned>(
  runs: [Span<L>],
  tags: [Tag<L>],
  convention: Convention,
) {
  require are_runs(runs, tags), all_possible(tags, convention)
  claim stay_apart(runs, convention)

  prove every k in 1..runs.size {
    has_label(tags, runs[k - 1].end - 1, runs[k - 1].label)
      and has_label(tags, runs[k].start, runs[k].label)
  }
}
