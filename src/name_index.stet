// Finds a name's id. Looking names up is most of the work of reading a large graph, so this is a
// hash table of its own, which is built on all cores and fetches for many names at once.
//
// A bucket is a cache line of slots. A slot has an id in its low bits and part of the name's hash
// in the rest, so one vector comparison nearly always picks the right one. The names are then
// compared in full. A name whose bucket is full goes in the next that has room.
import hint
import masks
import parallel
import xxh
import ./names { Id, Names, Shelf, long_shelf, max_short_size, shelf_count }

const bucket_size = 16
const names_per_bucket = 11
const empty_slot = u32.max_value()

pub const no_id = Id.max_value()

// Where a name is in a text. At least `max_short_size` bytes have to follow its start.
pub data Word { start: Size, size: Size }

pub fn Word.in_text(self, text: [u8]) -> [u8] { text[@start..][..@size] }

pub type NameIndex { slots: List<u32>, layout: Layout }

data Layout { bucket_count: u32, id_mask: u32 }

inline fn Layout.home_of(self, hash: u32) -> Size {
  Int((u64(hash) * u64(@bucket_count)) >> 32) * bucket_size
}

// The hash's high bits choose the bucket, so it's the low ones that go above the id.
inline fn Layout.tag_of(self, hash: u32) -> u32 { hash *% (@id_mask + 1) }

// Returns a bit for each of a bucket's slots that could be for a name with this hash.
inline fn Layout.matches(self, bucket: [u32], hash: u32) -> u64 {
  require bucket.size == bucket_size

  tag = @tag_of(hash)
  masks.bitmask_x16(k => (bucket[k] & ~@id_mask) == tag)
}

// The bytes of a short name, by its size, as four 64-bit masks.
const name_masks: [[u64; 4]; max_short_size + 1] = make_name_masks()

fn make_name_masks() -> [[u64; 4]; max_short_size + 1] {
  var made = [[u64(0); 4]; max_short_size + 1]
  for size in 0..=max_short_size {
    for byte in 0..size { made[size][byte / 8] |= u64(0xff) << (8 * (byte % 8)) }
  }

  made
}

// No UTF-8 has a byte of 0xf8 or more, so no name can cancel one of these and zero a product.
const salts: [u64; 4] = [
  0xfa76_1d64_78bd_642f, 0xf903_7ed1_a0b4_28db, 0xfdbc_6af0_9c88_c6e3, 0xfb99_65cc_7537_4cc3,
]

inline fn folded_product(a: u64, b: u64) -> u64 { a.mul_high(b) ^ (a *% b) }

inline fn hash_of(text: [u8], word: Word) -> u32 {
  if word.size > max_short_size { return hash_of_long(word.in_text(text)) }
  window = text[word.start..][..max_short_size]
  mask = name_masks[word.size]
  front = folded_product(
    (window.load_le64(0) & mask[0]) ^ salts[0],
    (window.load_le64(8) & mask[1]) ^ salts[1],
  )

  back = folded_product(
    (window.load_le64(16) & mask[2]) ^ salts[2],
    (window.load_le64(24) & mask[3]) ^ salts[3],
  )

  u32(((front ^ back) *% salts[0]) >> 32)
}

fn hash_of_long(name: [u8]) -> u32 {
  hint.no_inline()
  u32.wrap(xxh.xxh64(name))
}

pub fn NameIndex.find(self, names: Names, name: [u8]) -> Id? {
  hash = hash_of(concat([name, [u8(0); max_short_size]]), Word { start: 0, size: name.size })
  id = @search(names, name, hash)
  if id == no_id { none } else { id }
}

simd fn NameIndex.search(self, names: Names, name: [u8], hash: u32) -> Id {
  hint.no_inline()
  var home = @layout.home_of(hash)
  loop {
    bucket = @slots[home..][..bucket_size]
    var matches = @layout.matches(bucket, hash)
    while matches != 0 {
      slot = bucket[masks.first_set_bit(matches)]
      id = slot & @layout.id_mask
      if slot != empty_slot and names.bytes_of(id) == name { return id }
      matches = masks.clear_first_set_bit(matches)
    }

    if bucket[bucket_size - 1] == empty_slot { return no_id }
    home = (home + bucket_size) % @slots.size
  }
}

// Sets each word's id, or `no_id` if it isn't a name. It's quickest with a few hundred words at a
// time, since what's fetched for them then stays in the cache.
pub simd fn NameIndex.find_all(self, names: Names, text: [u8], words: [Word], edit ids: [Id]) {
  require ids.size == words.size

  slots = @slots[..]
  layout = @layout

  // Each id is first the word's hash, then a guess, and then the answer.
  for at, word in words {
    ids[at] = hash_of(text, word)
    slots.prefetch(layout.home_of(ids[at]))
  }

  for at, word in words {
    bucket = slots[layout.home_of(ids[at])..][..bucket_size]
    likeliest = masks.first_set_bit(layout.matches(bucket, ids[at]) | 1 << (bucket_size - 1))
    ids[at] = bucket[likeliest] & layout.id_mask
    if word.size <= max_short_size {
      start = (Int(ids[at]) - names.first_id_on(word.size)) * word.size
      names.on(word.size).prefetch(start)
      names.on(word.size).prefetch(start + max_short_size - 1)
    }
  }

  for at, word in words {
    if not is_short_name_of(names, ids[at], text, word) {
      ids[at] = @search(names, word.in_text(text), hash_of(text, word))
    }
  }
}

inline fn is_short_name_of(names: Names, id: Id, text: [u8], word: Word) -> Bool {
  if word.size > max_short_size { return false }
  position = Int(id) - names.first_id_on(word.size)
  if not (0 <= position < names.count_on(word.size)) { return false }
  stored = names.on(word.size)[position * word.size..][..max_short_size]
  wanted = text[word.start..][..max_short_size]
  (~masks.bitmask_x32(k => stored[k] == wanted[k])).trailing_zeros() >= word.size
}

// The table is built in regions that each fit in a core's cache. Names are first sorted by region,
// a block at a time.
const region_bits = 6
const region_count = 1 << region_bits
const block_size = 1 << 14

data Entry { hash: u32, id: Id }
data Block { shelf: Shelf, first: Size, count: Size }
data SortedBlock { entries: List<Entry>, starts: [u32; region_count + 1] }

// What couldn't go in the table: names that are there already, and those that ran off the end of
// their region.
data Leftovers { repeats: List<Id> = [], spilled: List<Entry> = [] }

// Also returns the ids of the names that repeat an earlier one, which are never found.
pub fn index_of(names: Names) -> (NameIndex, List<Id>) {
  region_size = (names.count() / (region_count * names_per_bucket) + 1) * bucket_size
  layout = Layout {
    bucket_count: u32(region_count * region_size / bucket_size),
    id_mask: u32((1 << names.count().bit_width()) - 1),
  }

  blocks = parallel.map(blocks_of(names), block => sort_by_region(names, block))
  var slots = List.filled(region_count * region_size, empty_slot)
  bounds = List.filled_by(region_count + 1, region => region * region_size)
  by_region = parallel.map_parts(edit slots, bounds, (region, edit part) => {
    var left = Leftovers {}
    for block in blocks {
      entries = block.entries[block.starts[region]..block.starts[region + 1]]
      insert_all(edit part, bounds[region], layout, names, entries, edit left)
    }

    left
  })

  var repeats = by_region.flat_map(left => left.repeats)
  for entry in by_region.flat_map(left => left.spilled) {
    var home = layout.home_of(entry.hash)
    while not insert(edit slots[home..][..bucket_size], layout, names, entry, edit repeats) {
      home = (home + bucket_size) % slots.size
    }
  }

  (NameIndex { slots, layout }, repeats)
}

fn blocks_of(names: Names) -> List<Block> {
  var blocks = List<Block>()
  for shelf in 0..shelf_count {
    for first in 0..names.count_on(shelf) by block_size {
      blocks.push(Block { shelf, first, count: min(block_size, names.count_on(shelf) - first) })
    }
  }

  blocks
}

inline fn region_of(hash: u32) -> Int { Int(hash >> (32 - region_bits)) }

simd fn sort_by_region(names: Names, block: Block) -> SortedBlock {
  first_id = names.first_id_on(block.shelf) + Id(block.first)
  text = names.on(block.shelf)
  hashes = if block.shelf == long_shelf {
    List.filled_by(block.count, at => hash_of_long(names.bytes_of(first_id + Id(at))))
  } else {
    List.filled_by(block.count, at => {
      hash_of(text, Word { start: (block.first + at) * block.shelf, size: block.shelf })
    })
  }

  var starts = [u32(0); region_count + 1]
  for hash in hashes { starts[region_of(hash)] += 1 }
  for region in 1..=region_count { starts[region] += starts[region - 1] }

  // Each start is now its region's end, and moves to its start as the region fills from the back.
  var entries = List.filled(block.count, Entry { hash: 0, id: 0 })
  for at, hash in reverse hashes {
    starts[region_of(hash)] -= 1
    entries[starts[region_of(hash)]] = Entry { hash, id: first_id + Id(at) }
  }

  SortedBlock { entries, starts }
}

simd fn insert_all(
  edit region: [u32],
  region_start: Size,
  layout: Layout,
  names: Names,
  entries: [Entry],
  edit left: Leftovers,
) {
  for entry in entries {
    var home = layout.home_of(entry.hash) - region_start
    while not insert(edit region[home..][..bucket_size], layout, names, entry, edit left.repeats) {
      home += bucket_size
      if home == region.size {
        left.spilled.push(entry)
        break
      }
    }
  }
}

// Returns false if the name has to go on to the next bucket.
inline fn insert(
  edit bucket: [u32],
  layout: Layout,
  names: Names,
  entry: Entry,
  edit repeats: List<Id>,
) -> Bool {
  require bucket.size == bucket_size

  vacancies = u64(masks.bitmask_x16(k => bucket[k] == empty_slot))
  var rivals = layout.matches(bucket, entry.hash) & ~vacancies
  while rivals != 0 {
    rival = bucket[masks.first_set_bit(rivals)] & layout.id_mask
    if names.bytes_of(rival) == names.bytes_of(entry.id) {
      repeats.push(entry.id)
      return true
    }

    rivals = masks.clear_first_set_bit(rivals)
  }

  if vacancies == 0 { return false }
  bucket[masks.first_set_bit(vacancies)] = layout.tag_of(entry.hash) | entry.id
  true
}
