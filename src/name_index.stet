// Finds a name's id. Looking names up is most of the work of reading a large graph, so this is a
// hash table of its own, which is built on all cores and fetches for many names at once.
//
// A bucket is a cache line of slots. A slot has an id in its low bits and part of the name's hash
// in the rest, so one vector comparison nearly always picks the right one. The names are then
// compared in full. A name whose bucket is full goes in the next that has room.
import hint
import masks
import parallel
import xxh
import ./names { Id, Names, Shelf, long_shelf, max_short_size, shelf_count, shelf_for }

const bucket_size = 16
const names_per_bucket = 10

// A slot holds its id plus one, so that a new table is empty without being written.
type Bucket = [u32; bucket_size]

pub const no_id = Id.max_value()

// Where a name is in a text.
pub data Word { start: Size, size: Size }

pub fn Word.in_text(self, text: [u8]) -> [u8] { text[@start..][..@size] }

pub type NameIndex { buckets: List<Bucket>, layout: Layout }

data Layout { bucket_count: u32, id_mask: u32, tag_unit: u32 }

inline fn Layout.home_of(self, hash: u32) -> u32 { u32((u64(hash) * u64(@bucket_count)) >> 32) }

// The hash's high bits choose the bucket, so it's the low ones that go above the id.
inline fn Layout.tag_of(self, hash: u32) -> u32 { hash *% @tag_unit }

// This is -1 for an empty slot.
inline fn Layout.id_in(self, slot: u32) -> Int { Int(slot & @id_mask) - 1 }

// Returns a bit for each of a bucket's slots that has this tag. An empty slot has a tag of 0.
inline fn Layout.matches(self, bucket: Bucket, tag: u32) -> u64 {
  masks.bitmask_x16(k => (bucket[k] & ~@id_mask) == tag)
}

// A short name's bytes, by its size, as masks for the four numbers that it's read as.
const name_masks: [[u64; 4]; shelf_count] = make_name_masks()

fn make_name_masks() -> [[u64; 4]; shelf_count] {
  var made = [[u64(0); 4]; shelf_count]
  for size in 0..shelf_count {
    for byte in 0..size { made[size][byte / 8] |= u64(0xff) << (8 * (byte % 8)) }
  }

  made
}

// No UTF-8 has a byte of 0xf8 or more, so no name can cancel one of these and zero a product.
const salts: [u64; 4] = [
  0xfa76_1d64_78bd_642f, 0xf903_7ed1_a0b4_28db, 0xfdbc_6af0_9c88_c6e3, 0xfb99_65cc_7537_4cc3,
]

inline fn folded_product(a: u64, b: u64) -> u64 { a.mul_high(b) ^ (a *% b) }

// The name is at the start of the window.
inline fn hash_of_short(window: [u8], size: Shelf) -> u32 {
  require window.size >= max_short_size

  front = folded_product(
    (window.load_le64(0) & name_masks[size][0]) ^ salts[0],
    (window.load_le64(8) & name_masks[size][1]) ^ salts[1],
  )

  back = folded_product(
    (window.load_le64(16) & name_masks[size][2]) ^ salts[2],
    (window.load_le64(24) & name_masks[size][3]) ^ salts[3],
  )

  u32(((front ^ back) *% salts[0]) >> 32)
}

fn hash_of(name: [u8]) -> u32 {
  if name.size > max_short_size { return u32.wrap(xxh.xxh64(name)) }
  var window = [u8(0); max_short_size]
  window[..name.size].copy_from(name)
  hash_of_short(window, name.size)
}

pub fn NameIndex.find(self, names: Names, name: [u8]) -> Id? {
  hash = hash_of(name)
  id = @search(names, name, @layout.home_of(hash), @layout.tag_of(hash))
  if id == no_id { none } else { id }
}

simd fn NameIndex.search(self, names: Names, name: [u8], home: Size, tag: u32) -> Id {
  hint.no_inline()
  var at = home
  loop {
    var matches = @layout.matches(@buckets[at], tag)
    while matches != 0 {
      id = @layout.id_in(@buckets[at][masks.first_set_bit(matches)])
      if names.is_name_of(id, name) { return Id(id) }
      matches = masks.clear_first_set_bit(matches)
    }

    if @buckets[at][bucket_size - 1] == 0 { return no_id }
    at = if at + 1 == @buckets.size { 0 } else { at + 1 }
  }
}

// What's fetched for this many names stays in the nearest cache until it's used.
pub const batch_size = 256

// A name is compared this many names after it's fetched.
const fetch_distance = 16

pub type BatchPosition = Int where 0 <= it < batch_size

// Words of one text, which are looked up together. Fetching for each begins as it's put here.
pub type Batch {
  index: read NameIndex,
  buckets: [Bucket],
  layout: Layout,
  text: [u8],  // at least `max_short_size` bytes follow the start of each word
  starts: [Size; batch_size] = [0; batch_size],
  shelves: [Shelf; batch_size] = [0; batch_size],
  long_sizes: [Size; batch_size] = [0; batch_size],
  homes: [u32; batch_size] = [0; batch_size],
  tags: [u32; batch_size] = [0; batch_size],
  offsets: [Int; batch_size] = [0; batch_size],  // on the shelf, of the name that's guessed
  pub readonly ids: [Id; batch_size] = [0; batch_size],
}

pub fn Batch.new(index: NameIndex, text: [u8]) -> Batch {
  Batch { index, buckets: index.buckets, layout: index.layout, text }
}

// `window` is the text from `start` on. The word isn't empty.
pub inline fn Batch.put_short(
  edit self,
  at: BatchPosition,
  start: Size,
  window: [u8],
  size: Shelf,
) {
  require window.size >= max_short_size

  @put_hashed(at, start, size, hash_of_short(window, size))
}

pub fn Batch.put(edit self, at: BatchPosition, word: Word) {
  @long_sizes[at] = word.size
  @put_hashed(at, word.start, shelf_for(word.size), hash_of(word.in_text(@text)))
}

inline fn Batch.put_hashed(edit self, at: BatchPosition, start: Size, shelf: Shelf, hash: u32) {
  home = @layout.home_of(hash)
  @buckets.prefetch(home)
  @starts[at] = start
  @shelves[at] = shelf
  @homes[at] = home
  @tags[at] = @layout.tag_of(hash)
}

pub fn Batch.word(self, at: BatchPosition) -> Word {
  size = if @shelves[at] == long_shelf { @long_sizes[at] } else { @shelves[at] }
  Word { start: @starts[at], size }
}

// Sets the ids of the first `count` words, and returns whether all are names. The others get
// `no_id`.
pub simd fn Batch.find_all(edit self, names: Names, count: Size) -> Bool {
  require count <= batch_size

  hint.no_inline()
  (buckets, layout, text) = (@buckets, @layout, @text)
  var misses = [BatchPosition(0); batch_size], miss_count = 0
  for step in 0..count + fetch_distance {
    if step < count {
      home = @homes[step]
      likeliest = masks.first_set_bit(layout.matches(buckets[home], @tags[step])) % bucket_size
      guess = layout.id_in(buckets[home][likeliest])
      shelf = @shelves[step]
      offset = (guess - names.first_id_on(shelf)) * shelf
      names.on(shelf).prefetch(offset)
      names.on(shelf).prefetch(offset + max_short_size - 1)
      @ids[step] = Id.wrap(guess)  // -1 becomes no_id.
      @offsets[step] = offset
    }

    at = step - fetch_distance
    if at >= 0 and not is_on_shelf(names, @shelves[at], @offsets[at], text, @starts[at]) {
      hint.cold_path()
      buckets.prefetch(Int(@homes[at]) + 1)
      misses[miss_count] = at
      miss_count += 1
    }
  }

  var has_all = true
  for at in misses[..miss_count] {
    @ids[at] = @index.search(names, @word(at).in_text(text), @homes[at], @tags[at])
    if @ids[at] == no_id { has_all = false }
  }

  has_all
}

// Whether the short word at `start` is at this offset on its shelf, which is a multiple of its
// size.
inline fn is_on_shelf(names: Names, shelf: Shelf, offset: Int, text: [u8], start: Size) -> Bool {
  stored = names.on(shelf)
  if shelf == long_shelf or offset < 0 or offset >= stored.size - max_short_size { return false }
  wanted = text[start..start + max_short_size]
  (~masks.bitmask_x32(k => stored[offset + k] == wanted[k])).trailing_zeros() >= shelf
}

// The table is built in regions that each fit in a core's cache. Names are first sorted by region,
// a block at a time.
const region_bits = 6
const region_count = 1 << region_bits
const block_size = 1 << 14

data Entry { hash: u32, id: Id }
data Block { shelf: Shelf, first: Size, count: Size }
data SortedBlock { entries: List<Entry>, starts: [u32; region_count + 1] }

// What couldn't go in the table: names that are there already, and those that ran off the end of
// their region.
data Leftovers { repeats: List<Id> = [], spilled: List<Entry> = [] }

// Also returns the ids of the names that repeat an earlier one, which are never found.
pub fn index_of(names: Names) -> (NameIndex, List<Id>) {
  region_size = names.count() / (region_count * names_per_bucket) + 1
  tag_unit = u32(1 << names.count().bit_width())
  layout = Layout { bucket_count: u32(region_count * region_size), id_mask: tag_unit - 1, tag_unit }

  blocks = parallel.map(blocks_of(names), block => sort_by_region(names, block))
  var buckets = List.filled(layout.bucket_count, [u32(0); bucket_size])
  bounds = List.filled_by(region_count + 1, region => region * region_size)
  by_region = parallel.map_parts(edit buckets, bounds, (region, edit part) => {
    var left = Leftovers {}
    for block in blocks {
      entries = block.entries[block.starts[region]..block.starts[region + 1]]
      insert_all(edit part, bounds[region], layout, names, entries, edit left)
    }

    left
  })

  var repeats = by_region.flat_map(left => left.repeats)
  for entry in by_region.flat_map(left => left.spilled) {
    var at = Int(layout.home_of(entry.hash))
    while not insert(edit buckets[at], layout, names, entry, edit repeats) {
      at = (at + 1) % buckets.size
    }
  }

  (NameIndex { buckets, layout }, repeats)
}

fn blocks_of(names: Names) -> List<Block> {
  var blocks = List<Block>()
  for shelf in 0..shelf_count {
    for first in 0..names.count_on(shelf) by block_size {
      blocks.push(Block { shelf, first, count: min(block_size, names.count_on(shelf) - first) })
    }
  }

  blocks
}

inline fn region_of(hash: u32) -> Int { Int(hash >> (32 - region_bits)) }

simd fn sort_by_region(names: Names, block: Block) -> SortedBlock {
  first_id = names.first_id_on(block.shelf) + Id(block.first)
  text = names.on(block.shelf)
  hashes = if block.shelf == long_shelf {
    List.filled_by(block.count, at => hash_of(names.bytes_of(first_id + Id(at))))
  } else {
    List.filled_by(block.count, at => {
      hash_of_short(text[(block.first + at) * block.shelf..], block.shelf)
    })
  }

  var starts = [u32(0); region_count + 1]
  for hash in hashes { starts[region_of(hash)] += 1 }
  for region in 1..=region_count { starts[region] += starts[region - 1] }

  // Each start is now its region's end, and moves to its start as the region fills from the back.
  var entries = List.filled(block.count, Entry { hash: 0, id: 0 })
  for at, hash in reverse hashes {
    starts[region_of(hash)] -= 1
    entries[starts[region_of(hash)]] = Entry { hash, id: first_id + Id(at) }
  }

  SortedBlock { entries, starts }
}

simd fn insert_all(
  edit region: [Bucket],
  region_start: Size,
  layout: Layout,
  names: Names,
  entries: [Entry],
  edit left: Leftovers,
) {
  for entry in entries { region.prefetch(layout.home_of(entry.hash) - region_start) }
  for entry in entries {
    var at = layout.home_of(entry.hash) - region_start
    while not insert(edit region[at], layout, names, entry, edit left.repeats) {
      at += 1
      if at == region.size {
        left.spilled.push(entry)
        break
      }
    }
  }
}

// Returns false if the name has to go on to the next bucket.
inline fn insert(
  edit bucket: Bucket,
  layout: Layout,
  names: Names,
  entry: Entry,
  edit repeats: List<Id>,
) -> Bool {
  tag = layout.tag_of(entry.hash)
  vacancies = u64(masks.bitmask_x16(k => bucket[k] == 0))
  var rivals = layout.matches(bucket, tag) & ~vacancies
  while rivals != 0 {
    rival = layout.id_in(bucket[masks.first_set_bit(rivals)])
    if names.is_name_of(rival, names.bytes_of(entry.id)) {
      repeats.push(entry.id)
      return true
    }

    rivals = masks.clear_first_set_bit(rivals)
  }

  if vacancies == 0 { return false }
  bucket[masks.first_set_bit(vacancies)] = tag | (entry.id + 1)
  true
}
