// Finds a name's id. Looking names up is most of the work of reading a large graph, so this is a
// hash table of its own, which is built on all cores and fetches for many names at once.
//
// A bucket is a cache line of slots. A slot has an id in its low bits and part of the name's hash
// in the rest, so one vector comparison nearly always picks the right one. The names are then
// compared in full. A name whose bucket is full goes in the next that has room.
import masks
import parallel
import xxh
import cpu/simd512
import ./names { Id, Names, Shelf, long_shelf, max_short_size, shelf_count, shelf_for }

const bucket_size = 16
const names_per_bucket = 10

// A slot holds its id plus one, so that a new table is empty without being written.
type Bucket = [u32; bucket_size]

pub const no_id = Id.max_value()

// Where a name is in a text.
pub data Word { start: Size, size: Size }

pub fn Word.in_text(self, text: [u8]) -> [u8] { text[@start..][..@size] }

pub type NameIndex { buckets: List<Bucket>, layout: Layout }

data Layout { salts: Salts, bucket_count: u32, id_mask: u32, tag_unit: u32 }

inline fn Layout.home_of(self, hash: u32) -> u32 { u32((u64(hash) * u64(@bucket_count)) >> 32) }

// The hash's high bits choose the bucket, so it's the low ones that go above the id.
inline fn Layout.tag_of(self, hash: u32) -> u32 { hash *% @tag_unit }

// This is -1 for an empty slot.
inline fn Layout.id_in(self, slot: u32) -> Int { Int(slot & @id_mask) - 1 }

// Returns a bit for each of a bucket's slots that has this tag. An empty slot has a tag of 0.
inline fn Layout.matches(self, bucket: Bucket, tag: u32) -> u64 {
  masks.bitmask_x16(k => (bucket[k] & ~@id_mask) == tag)
}

// What's hashed for a name: a short one itself, or a digest of a long one, and then zeros.
type Key = [u8; max_short_size]

const key_masks: [Key; shelf_count] = make_key_masks()

fn make_key_masks() -> [Key; shelf_count] {
  var made = [[u8(0); max_short_size]; shelf_count]
  for size in 0..shelf_count { made[size][..size].fill(0xff) }
  made
}

// The name is at the start of the window.
inline fn short_key(window: [u8], size: Shelf) -> Key {
  require window.size >= max_short_size

  var key = [u8(0); max_short_size]
  for k in 0..max_short_size { key[k] = window[k] & key_masks[size][k] }
  key
}

fn key_of(name: [u8], salts: Salts) -> Key {
  var key = [u8(0); max_short_size]
  if name.size <= max_short_size {
    key[..name.size].copy_from(name)
  } else {
    key.store_le64(0, xxh.xxh64(name, salts[0]))
  }

  key
}

// Each table has its own, so that names can't be chosen to crowd it. No id depends on them.
type Salts = [u64; 4]

// No UTF-8 has a byte of 0xf8 or more, so no short name can cancel half of one of these.
fn draw_salts() -> Salts {
  var salts = [u64(0xf800_0000_f800_0000); 4]
  for edit salt in salts { salt |= Random.bytes(8).load_le64(0) }
  salts
}

inline fn product_of_halves(n: u64) -> u64 { (n & 0xffff_ffff) * (n >> 32) }

// Hashes the key at this offset. Its products are all of 32 bits, so a loop of these is vectorized.
inline fn hash_at(keys: [u8], at: Size, salts: Salts) -> u32 {
  sum = product_of_halves(keys.load_le64(at) ^ salts[0])
    +% product_of_halves(keys.load_le64(at + 8) ^ salts[1])
    +% product_of_halves(keys.load_le64(at + 16) ^ salts[2])
    +% product_of_halves(keys.load_le64(at + 24) ^ salts[3])
  (u32.wrap(sum) ^ u32(sum >> 32)) *% 0x9e37_79b1
}

fn hash_of(name: [u8], salts: Salts) -> u32 { hash_at(key_of(name, salts), 0, salts) }

pub fn NameIndex.find(self, names: Names, name: [u8]) -> Id? {
  hash = hash_of(name, @layout.salts)
  id = @search(names, name, @layout.home_of(hash), @layout.tag_of(hash))
  if id == no_id { none } else { id }
}

simd fn NameIndex.search(self, names: Names, name: [u8], home: Size, tag: u32) -> Id {
  var at = home
  loop {
    var matches = @layout.matches(@buckets[at], tag)
    while matches != 0 {
      id = @layout.id_in(@buckets[at][masks.first_set_bit(matches)])
      if names.is_name_of(id, name) { return Id(id) }
      matches = masks.clear_first_set_bit(matches)
    }

    if @buckets[at][bucket_size - 1] == 0 { return no_id }
    at = if at + 1 == @buckets.size { 0 } else { at + 1 }
  }
}

// What's fetched for this many names stays in the nearest cache until it's used.
pub const batch_size = 128

pub type BatchPosition = Int where 0 <= it < batch_size

// No name has these bytes.
const no_name: [u8; max_short_size] = [0xff; max_short_size]

// Words of one UTF-8 text, which are looked up together. Put them here, and then call `hash`,
// `guess` and `confirm`. The last two read memory at random, so it pays to prefetch for each while
// there's other work to do.
pub type Batch {
  keys: [u8; batch_size * max_short_size] = [0; batch_size * max_short_size],
  shelves: [Shelf; batch_size] = [0; batch_size],
  long_words: [Word; batch_size] = [Word { start: 0, size: 0 }; batch_size],
  hashes: [u32; batch_size] = [0; batch_size],
  homes: [u32; batch_size] = [0; batch_size],
  tags: [u32; batch_size] = [0; batch_size],
  guesses: [[u8]; batch_size] = [no_name[..]; batch_size],  // each starts with a short name
  pub readonly ids: [Id; batch_size] = [0; batch_size],
}

pub fn Batch.new() -> Batch { Batch {} }

// The word is at the start of the window, and isn't empty.
pub inline fn Batch.put_short(edit self, at: BatchPosition, window: [u8], size: Shelf) {
  require window.size >= max_short_size

  key = short_key(window, size)
  for k in 0..max_short_size { @keys[at * max_short_size + k] = key[k] }
  @shelves[at] = size
}

pub fn Batch.put(edit self, at: BatchPosition, text: [u8], word: Word, index: NameIndex) {
  @keys.chunk(at, max_short_size).copy_from(key_of(word.in_text(text), index.layout.salts))
  @shelves[at] = shelf_for(word.size)
  @long_words[at] = word
}

pub fn Batch.word(self, at: BatchPosition, text: [u8]) -> [u8] {
  if @shelves[at] == long_shelf { return @long_words[at].in_text(text) }
  @keys[at * max_short_size..][..@shelves[at]]
}

pub simd fn Batch.hash(edit self, index: NameIndex) {
  layout = index.layout
  @hash_keys(layout.salts)
  for at in 0..batch_size {
    @homes[at] = layout.home_of(@hashes[at])
    @tags[at] = layout.tag_of(@hashes[at])
  }
}

inline fn Batch.hash_keys(edit self, salts: Salts) {
  for at in 0..batch_size { @hashes[at] = hash_at(@keys, at * max_short_size, salts) }
}

pub inline fn Batch.prefetch_bucket(self, at: BatchPosition, index: NameIndex) {
  // Naming a slot fetches one cache line, where naming the bucket would try for two.
  if index.buckets.get(@homes[at]) is some(bucket) { bucket.prefetch(0) }
}

// For each word, takes the first slot that has its tag, or else any.
pub simd fn Batch.guess(edit self, index: NameIndex, names: Names, count: Size) {
  from names
  require count <= batch_size

  simd512.enable()
  (buckets, layout) = (index.buckets[..], index.layout)
  for at in 0..count {
    home = @homes[at]
    likeliest = masks.first_set_bit(layout.matches(buckets[home], @tags[at])) % bucket_size
    id = layout.id_in(buckets[home][likeliest])
    @ids[at] = Id.wrap(id)  // -1 becomes no_id.
    @guesses[at] = names.window_of(id, @shelves[at]) else no_name[..]
  }
}

pub inline fn Batch.prefetch_guess(self, at: BatchPosition) {
  @guesses[at].prefetch(0)
  @guesses[at].prefetch(max_short_size - 1)
}

// Sets the ids of the first `count` words, and returns whether all are names. The others get
// `no_id`. `meanwhile` is called with each position.
pub simd fn Batch.confirm(
  edit self,
  index: NameIndex,
  names: Names,
  text: [u8],
  count: Size,
  meanwhile: fn(BatchPosition),
) -> Bool {
  require count <= batch_size

  var misses = [BatchPosition(0); batch_size], miss_count = 0
  for at in 0..count {
    meanwhile(at)
    guess = @guesses[at][..max_short_size]
    same = masks.bitmask_x32(k => guess[k] == @keys[at * max_short_size + k])
    if @shelves[at] == long_shelf or (~same).trailing_zeros() < @shelves[at] {
      index.buckets.prefetch(Int(@homes[at]) + 1)
      misses[miss_count] = at
      miss_count += 1
    }
  }

  var has_all = true
  for at in misses[..miss_count] {
    @ids[at] = index.search(names, @word(at, text), @homes[at], @tags[at])
    if @ids[at] == no_id { has_all = false }
  }

  has_all
}

// Takes all the steps, for a caller that has no other work to do.
pub fn Batch.find_all(edit self, index: NameIndex, names: Names, text: [u8], count: Size) -> Bool {
  from names

  @hash(index)
  for at in 0..count { @prefetch_bucket(at, index) }
  @guess(index, names, count)
  for at in 0..count { @prefetch_guess(at) }
  @confirm(index, names, text, count, _ => {})
}

// The table is built in regions that each fit in a core's cache. Names are first sorted by region,
// a block at a time.
const region_bits = 6
const region_count = 1 << region_bits
const block_size = 1 << 14

data Entry { hash: u32, id: Id }
data Block { shelf: Shelf, first: Size, count: Size }
data SortedBlock { entries: List<Entry>, starts: [u32; region_count + 1] }

fn SortedBlock.in_region(self, region: Size) -> [Entry] {
  @entries[@starts[region]..@starts[region + 1]]
}

// What couldn't go in the table: names that are there already, and those that ran off the end of
// their region.
data Leftovers { repeats: List<Id> = [], spilled: List<Entry> = [] }

// Also returns the ids of the names that repeat an earlier one, which are never found.
pub fn index_of(names: Names) -> (NameIndex, List<Id>) { salted_index_of(names, draw_salts()) }

fn salted_index_of(names: Names, salts: Salts) -> (NameIndex, List<Id>) {
  region_size = names.count() / (region_count * names_per_bucket) + 1
  tag_unit = u32(1 << names.count().bit_width())
  layout = Layout {
    salts,
    bucket_count: u32(region_count * region_size),
    id_mask: tag_unit - 1,
    tag_unit,
  }

  blocks = parallel.map(blocks_of(names), block => sort_by_region(names, block, salts))
  var buckets = List.filled(layout.bucket_count, [u32(0); bucket_size])
  bounds = List.filled_by(region_count + 1, region => region * region_size)
  by_region = parallel.map_parts(edit buckets, bounds, (region, edit part) => {
    var left = Leftovers {}
    part.fill([0; bucket_size])  // This is the quickest way to bring it into the cache.
    for number, block in blocks {
      if blocks.get(number + 1) is some(next) {
        for at in 0..next.in_region(region).size by 8 { next.in_region(region).prefetch(at) }
      }

      insert_all(edit part, bounds[region], layout, names, block.in_region(region), edit left)
    }

    left
  })

  var repeats = by_region.flat_map(left => left.repeats)
  for entry in by_region.flat_map(left => left.spilled) {
    var at = Int(layout.home_of(entry.hash))
    while not insert(edit buckets[at], layout, names, entry, edit repeats) {
      at = (at + 1) % buckets.size
    }
  }

  (NameIndex { buckets, layout }, repeats)
}

fn blocks_of(names: Names) -> List<Block> {
  var blocks = List<Block>()
  for shelf in 0..shelf_count {
    for first in 0..names.count_on(shelf) by block_size {
      blocks.push(Block { shelf, first, count: min(block_size, names.count_on(shelf) - first) })
    }
  }

  blocks
}

inline fn region_of(hash: u32) -> Int { Int(hash >> (32 - region_bits)) }

simd fn sort_by_region(names: Names, block: Block, salts: Salts) -> SortedBlock {
  first_id = names.first_id_on(block.shelf) + Id(block.first)
  text = names.on(block.shelf)
  var batch = Batch.new(), hashes = List<u32>()
  hashes.reserve(block.count)
  for first in 0..block.count by batch_size {
    count = min(batch_size, block.count - first)
    if block.shelf == long_shelf {
      for at in 0..count {
        hashes.push(hash_of(names.bytes_of(first_id + Id(first + at)), salts))
      }

      continue
    }

    run = text[(block.first + first) * block.shelf..]
    for at in 0..count {
      run.prefetch((at + batch_size) * block.shelf)
      batch.put_short(at, run[at * block.shelf..], block.shelf)
    }

    batch.hash_keys(salts)
    hashes.extend(batch.hashes[..count])
  }

  var starts = [u32(0); region_count + 1]
  for hash in hashes { starts[region_of(hash)] += 1 }
  for region in 1..=region_count { starts[region] += starts[region - 1] }

  // Each start is now its region's end, and moves to its start as the region fills from the back.
  var entries = List.filled(block.count, Entry { hash: 0, id: 0 })
  for at, hash in reverse hashes {
    starts[region_of(hash)] -= 1
    entries[starts[region_of(hash)]] = Entry { hash, id: first_id + Id(at) }
  }

  SortedBlock { entries, starts }
}

simd fn insert_all(
  edit region: [Bucket],
  region_start: Size,
  layout: Layout,
  names: Names,
  entries: [Entry],
  edit left: Leftovers,
) {
  simd512.enable()
  for entry in entries {
    var at = layout.home_of(entry.hash) - region_start
    while not insert(edit region[at], layout, names, entry, edit left.repeats) {
      at += 1
      if at == region.size {
        left.spilled.push(entry)
        break
      }
    }
  }
}

// Returns false if the name has to go on to the next bucket.
inline fn insert(
  edit bucket: Bucket,
  layout: Layout,
  names: Names,
  entry: Entry,
  edit repeats: List<Id>,
) -> Bool {
  tag = layout.tag_of(entry.hash)
  vacancies = u64(masks.bitmask_x16(k => bucket[k] == 0))
  var rivals = layout.matches(bucket, tag) & ~vacancies
  while rivals != 0 {
    rival = layout.id_in(bucket[masks.first_set_bit(rivals)])
    if names.is_name_of(rival, names.bytes_of(entry.id)) {
      repeats.push(entry.id)
      return true
    }

    rivals = masks.clear_first_set_bit(rivals)
  }

  if vacancies == 0 { return false }
  bucket[masks.first_set_bit(vacancies)] = tag | (entry.id + 1)
  true
}
