// What it means for some tests to be left out and the rest kept in order, for claims to use.
import ./column_test { Test }

pub spec fn is_subsequence(kept: [Test], all: [Test]) -> Bool {
  if kept.is_empty() { return true }
  if all.is_empty() { return false }
  is_subsequence(kept, all[..all.size - 1])
    or (kept[kept.size - 1] == all[all.size - 1]
      and is_subsequence(kept[..kept.size - 1], all[..all.size - 1]))
}

pub proof fn is_reflexive(tests: [Test]) { claim is_subsequence(tests, tests) }

pub proof fn is_transitive(a: [Test], b: [Test], c: [Test]) {
  require is_subsequence(a, b), is_subsequence(b, c)
  claim is_subsequence(a, c)

  if a.is_empty() { return }
  if is_subsequence(b, c[..c.size - 1]) {
    is_transitive(a, b, c[..c.size - 1])
  } else if is_subsequence(a, b[..b.size - 1]) {
    is_transitive(a, b[..b.size - 1], c[..c.size - 1])
  } else {
    is_transitive(a[..a.size - 1], b[..b.size - 1], c[..c.size - 1])
  }
}

pub proof fn survives_joining(kept: [Test], all: [Test], more_kept: [Test], more: [Test]) {
  require is_subsequence(kept, all), is_subsequence(more_kept, more)
  claim is_subsequence(kept + more_kept, all + more)

  if more.is_empty() { return }
  if is_subsequence(more_kept, more[..more.size - 1]) {
    survives_joining(kept, all, more_kept, more[..more.size - 1])
  } else {
    survives_joining(kept, all, more_kept[..more_kept.size - 1], more[..more.size - 1])
  }
}
