// The fixed table for counts that have outgrown their three bits.
//
// It's a hash table with linear probing. It's always under half full, so that a search is short
// even when it finds nothing, as each one for a stuck count does.

part proofs/overflow

// A bucket whose count is 0 is empty.
data Bucket { object: u32 = 0, count: u32 = 0 }

pub type Table { buckets: List<Bucket>, pub readonly places: Size, pub readonly used: Size }
  claim @buckets.size == 2 * @places + 1
  claim @used <= @places and @used == @buckets.count(bucket => bucket.count != 0)
  claim is_searchable(@buckets)

// An object's count, wherever in the table it is, or 0 if it has no place.
pub spec fn Table.count_of(self, object: Int) -> Int { lookup(@buckets, object) }

pub fn Table.new(places: Size) -> Table {
  claim result.places == places and result.used == 0
  claim every object: u32 { result.count_of(object) == 0 }

  Table { buckets: List.filled(2 * places + 1, Bucket {}), places, used: 0 }
}

pub fn Table.get(self, object: u32) -> u32? {
  claim never panics
  claim result != 0 and (result else 0) == @count_of(object)

  count = @buckets[@bucket_for(object)].count
  if count == 0 { none } else { count }
}

// Gives a place to an object that has none. Returns false if the table is full.
pub fn Table.insert(edit self, object: u32, count: u32) -> Bool {
  require count > 0
  proved require @count_of(object) == 0

  claim result == (old @used < @places)
  claim @places == old @places and @used == old @used + Int(result)
  claim @count_of(object) == if result { count } else { 0 }
  claim every other: u32 {
    other == object or @count_of(other) == (old self).count_of(other)
  }

  if @used >= @places { return false }
  at = @bucket_for(object)
  @buckets[at] = Bucket { object, count }
  @used += 1
  true
}

// Adds to an object's count and returns the sum, or returns none if it has no place.
pub fn Table.adjust(edit self, object: u32, change: Int) -> u32? {
  spec before = (old self).count_of(object)

  proved require before == 0 or before + change > 0

  claim @places == old @places and @used == old @used
  claim @count_of(object) == if before == 0 { 0 } else { before + change }
  claim result != 0 and (result else 0) == @count_of(object)
  claim every other: u32 {
    other == object or @count_of(other) == (old self).count_of(other)
  }

  at = @bucket_for(object)
  if @buckets[at].count == 0 { return none }
  count = u32(@buckets[at].count + change)
  proof writing_is_safe(@buckets, at, Bucket { object, count })
  @buckets[at].count = count
  count
}

// Takes away an object's place. Later entries move back over the gap, so it leaves no tombstone.
pub inline fn Table.remove(edit self, object: u32) {
  proved require @count_of(object) != 0

  claim @places == old @places and @used == old @used - 1
  claim @count_of(object) == 0
  claim every other: u32 {
    other == object or @count_of(other) == (old self).count_of(other)
  }

  size = @buckets.size
  var gap = @bucket_for(object), at = after(gap, size)
  spec stop = empty_bucket(@buckets)
  while @buckets[at].count != 0 {
    invariant is_removing(old @buckets, object, emptied(@buckets, gap), gap, at, stop)
    decreases steps(at, stop, size)

    proof removal_goes_on(old @buckets, object, emptied(@buckets, gap), gap, at, stop)
    if distance(home(@buckets[at].object, size), at, size) >= distance(gap, at, size) {
      @buckets[gap] = @buckets[at]
      gap = at
    }

    at = after(at, size)
  }

  proof removal_ends(old @buckets, object, emptied(@buckets, gap), gap, at, stop)
  @buckets[gap] = Bucket {}
  @used -= 1
}

pub fn Table.clear(edit self) {
  claim @places == old @places and @used == 0
  claim every object: u32 { @count_of(object) == 0 }

  @buckets.fill(Bucket {})
  @used = 0
}

pub fn Table.bytes(self) -> Int { @buckets.size * 8 }

// Returns the object's bucket, or else the empty one where it would go.
fn Table.bucket_for(self, object: u32) -> Size {
  claim result < @buckets.size and is_bucket_for(@buckets, object, result)
  claim @buckets[result].count == @count_of(object)
  claim @buckets[result].count == 0 or @buckets[result].object == object

  size = @buckets.size
  var at = home(object, size)
  spec stop = empty_bucket(@buckets)
  while @buckets[at].count != 0 and @buckets[at].object != object {
    invariant at < size and passes_others(@buckets, object, at)
    decreases steps(at, stop, size)

    at = after(at, size)
  }

  at
}

// Fibonacci hashing, scaled to the table by a multiplication in place of a division.
fn home(object: u32, size: Size) -> Size {
  claim result == home_of(object, size)

  Int((u64(object) *% 0x9e37_79b9_7f4a_7c15).mul_high(u64(size)))
}

fn after(at: Size, size: Size) -> Size {
  if at + 1 < size { at + 1 } else { 0 }
}

fn distance(from: Size, to: Size, size: Size) -> Int {
  if from <= to { to - from } else { to + size - from }
}
