// Why a search finds every entry of the table, however the entries have been moved.

part of overflow

spec fn lookup(buckets: [Bucket], object: Int) -> Int {
  opaque

  claim 0 <= result <= u32.max_value()
  claim result != 0 or every bucket in buckets { bucket.count == 0 or bucket.object != object }
  claim result == 0 or any bucket in buckets { bucket.count == result and bucket.object == object }

  buckets.first_where(bucket => bucket.count != 0 and bucket.object == object)?.count else 0
}

spec fn home_of(object: u32, size: Size) -> Int {
  opaque

  claim size == 0 or 0 <= result < size

  (u64(object) *% 0x9e37_79b9_7f4a_7c15).mul_high(u64(size))
}

spec fn steps(from: Int, to: Int, size: Int) -> Int {
  if from <= to { to - from } else { to + size - from }
}

// Whether a search that starts at `from` passes over `at` before it gets to `to`.
spec fn passes(from: Int, at: Int, to: Int) -> Bool {
  if from <= to { from <= at < to } else { from <= at or at < to }
}

spec fn emptied(buckets: [Bucket], at: Int) -> [Bucket] {
  require 0 <= at < buckets.size

  buckets.with_item_at(at, Bucket {})
}

spec fn empty_bucket(buckets: [Bucket]) -> Int {
  opaque

  require buckets.count(bucket => bucket.count != 0) < buckets.size
  claim 0 <= result < buckets.size and buckets[result].count == 0

  buckets.find_where(bucket => bucket.count == 0) else 0
}

spec fn has_no_repeats(buckets: [Bucket]) -> Bool {
  every i, a in buckets {
    every j, b in buckets {
      i == j or a.count == 0 or b.count == 0 or a.object != b.object
    }
  }
}

// No object is in the table twice, and no empty bucket stands between an entry and its home.
spec fn is_searchable(buckets: [Bucket]) -> Bool {
  opaque
  buckets.size <= 1 << 56 and has_no_repeats(buckets) and every i, entry in buckets {
    every at, bucket in buckets {
      entry.count == 0
        or bucket.count != 0
        or not passes(home_of(entry.object, buckets.size), at, i)
    }
  }
}

spec fn passes_others(buckets: [Bucket], object: u32, to: Int) -> Bool {
  buckets.size <= 1 << 56 and every at, bucket in buckets {
    if passes(home_of(object, buckets.size), at, to) {
      bucket.count != 0 and bucket.object != object
    }
  }
}

spec fn is_bucket_for(buckets: [Bucket], object: u32, at: Int) -> Bool {
  opaque
  0 <= at < buckets.size
    and passes_others(buckets, object, at)
    and (buckets[at].count == 0 or buckets[at].object == object)
    and every i, bucket in buckets { i == at or bucket.count == 0 or bucket.object != object }
}

proof fn writing_is_safe(buckets: [Bucket], at: Int, entry: Bucket) {
  require 0 <= at < buckets.size, entry.count != 0
  require is_searchable(buckets), is_bucket_for(buckets, entry.object, at)

  written = buckets.with_item_at(at, entry)
  claim is_searchable(written)
  claim lookup(written, entry.object) == entry.count
  claim every other: u32 {
    other == entry.object or lookup(written, other) == lookup(buckets, other)
  }
}

// Partway through a removal, `buckets` has every other entry of `start`. The only empty bucket that
// a search could stop at too soon is `gap`, and only for the entries from `at` on. `stop` is an
// empty bucket that's still ahead.
spec fn is_removing(
  start: [Bucket],
  object: u32,
  buckets: [Bucket],
  gap: Int,
  at: Int,
  stop: Int,
) -> Bool {
  opaque
  size = buckets.size
  size <= 1 << 56
    and 0 <= gap < size
    and 0 <= at < size
    and 0 <= stop < size
    and buckets[gap].count == 0
    and buckets[stop].count == 0
    and gap != at
    and gap != stop
    and not passes(gap, stop, at)
    and buckets.count(bucket => bucket.count != 0) == start.count(bucket => bucket.count != 0) - 1
    and has_no_repeats(buckets)
    and (every other: u32 {
      lookup(buckets, other) == if other == object { 0 } else { lookup(start, other) }
    })
    and is_cut_only_at(buckets, gap, at)
}

spec fn is_cut_only_at(buckets: [Bucket], gap: Int, from: Int) -> Bool {
  buckets.size <= 1 << 56 and every i, entry in buckets {
    every at, bucket in buckets {
      if entry.count != 0
          and bucket.count == 0
          and passes(home_of(entry.object, buckets.size), at, i) {
        at == gap and not passes(gap, i, from)
      }
    }
  }
}

spec fn next(at: Int, size: Int) -> Int {
  if at + 1 < size { at + 1 } else { 0 }
}

proof fn removal_goes_on(
  start: [Bucket],
  object: u32,
  buckets: [Bucket],
  gap: Int,
  at: Int,
  stop: Int,
) {
  size = buckets.size

  require size <= 1 << 56, 0 <= gap < size, 0 <= at < size
  require is_removing(start, object, buckets, gap, at, stop), buckets[at].count != 0

  moved = emptied(buckets.with_item_at(gap, buckets[at]), at)
  claim if steps(home_of(buckets[at].object, size), at, size) >= steps(gap, at, size) {
    is_removing(start, object, moved, at, next(at, size), stop)
  } else {
    is_removing(start, object, buckets, gap, next(at, size), stop)
  }

  if steps(home_of(buckets[at].object, size), at, size) >= steps(gap, at, size) {
    moving_loses_none(buckets, gap, at)
  }
}

proof fn moving_loses_none(buckets: [Bucket], gap: Int, at: Int) {
  require 0 <= gap < buckets.size, 0 <= at < buckets.size
  require has_no_repeats(buckets), buckets[gap].count == 0, buckets[at].count != 0

  moved = emptied(buckets.with_item_at(gap, buckets[at]), at)
  claim has_no_repeats(moved)
  claim every other: u32 { lookup(moved, other) == lookup(buckets, other) }
}

proof fn removal_ends(
  start: [Bucket],
  object: u32,
  buckets: [Bucket],
  gap: Int,
  at: Int,
  stop: Int,
) {
  require 0 <= at < buckets.size
  require is_removing(start, object, buckets, gap, at, stop), buckets[at].count == 0
  claim is_searchable(buckets)
  claim buckets.count(bucket => bucket.count != 0) == start.count(bucket => bucket.count != 0) - 1
  claim every other: u32 {
    lookup(buckets, other) == if other == object { 0 } else { lookup(start, other) }
  }
}
