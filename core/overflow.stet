// The fixed table for counts that have outgrown their three bits.
//
// It's a hash table with linear probing. It's always under half full, so that a search is short
// even when it finds nothing, as each one for a stuck count does.

// A bucket whose count is 0 is empty.
data Bucket { object: u32 = 0, count: u32 = 0 }

pub type Table { buckets: List<Bucket>, pub readonly places: Size, pub readonly used: Size }
  claim @buckets.size == 2 * @places + 1

pub fn Table.new(places: Size) -> Table {
  Table { buckets: List.filled(2 * places + 1, Bucket {}), places, used: 0 }
}

pub fn Table.get(self, object: u32) -> u32? {
  claim never panics

  count = @buckets[@bucket_for(object)].count
  if count == 0 { none } else { count }
}

// Gives a place to an object that has none. Returns false if the table is full.
pub fn Table.insert(edit self, object: u32, count: u32) -> Bool {
  require count > 0

  claim result == (old @used < @places)

  if @used >= @places { return false }
  @buckets[@bucket_for(object)] = Bucket { object, count }
  @used += 1
  true
}

// Adds to an object's count and returns the sum, or returns none if it has no place.
pub fn Table.adjust(edit self, object: u32, change: Int) -> u32? {
  edit bucket = @buckets[@bucket_for(object)]
  if bucket.count == 0 { return none }
  bucket.count = u32(bucket.count + change)
  bucket.count
}

// Takes away an object's place. Later entries move back over the gap, so it leaves no tombstone.
pub fn Table.remove(edit self, object: u32) {
  var gap = @bucket_for(object), at = @after(gap)
  while @buckets[at].count != 0 {
    if @distance(@home(@buckets[at].object), at) >= @distance(gap, at) {
      @buckets[gap] = @buckets[at]
      gap = at
    }

    at = @after(at)
  }

  @buckets[gap] = Bucket {}
  @used -= 1
}

pub fn Table.clear(edit self) {
  @buckets.fill(Bucket {})
  @used = 0
}

pub fn Table.bytes(self) -> Int { @buckets.size * 8 }

// Returns the object's bucket, or else the empty one where it would go.
fn Table.bucket_for(self, object: u32) -> Size {
  var at = @home(object)
  while @buckets[at].count != 0 and @buckets[at].object != object { at = @after(at) }
  at
}

// Fibonacci hashing, scaled to the table by a multiplication in place of a division.
fn Table.home(self, object: u32) -> Size {
  Int((u64(object) *% 0x9e37_79b9_7f4a_7c15).mul_high(u64(@buckets.size)))
}

fn Table.after(self, at: Size) -> Size {
  if at + 1 < @buckets.size { at + 1 } else { 0 }
}

fn Table.distance(self, from: Size, to: Size) -> Int {
  if from <= to { to - from } else { to + @buckets.size - from }
}
