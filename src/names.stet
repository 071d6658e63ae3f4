// Numbers the records' names, so that the rest of the program can work on arrays.
//
// Looking names up is most of the work of reading a large graph, and nearly all of that is waiting
// for memory. So this is a hash table of its own, which can fetch for many names at once.
import xxh

// A record's number. They count up from 0, in the order in which the names first appear.
pub type Id = u32

data Slot { hash: u32, id: Id }

const no_id = Id.max_value()
const empty_slot = Slot { hash: 0, id: no_id }

pub type Names {
  text: Text = "",                   // all the names, end to end
  starts: List<Size> = [0],          // name n is `text[starts[n]..starts[n + 1]]`
  slots: List<Slot> = [empty_slot],  // probed linearly. Its size is a power of two
}

pub fn Names.new() -> Names { Names {} }

pub fn Names.count(self) -> Size { @starts.size - 1 }

pub fn Names.name(self, id: Id) -> Str { @text[@starts[id]..@starts[Int(id) + 1]] }

pub fn Names.find(self, name: Str) -> Id? {
  id = @slots[@position_of(name, hash_of(name))].id
  if id == no_id { none } else { id }
}

// Returns each name's id, which is the next free one if the name is new. It's quickest with a few
// hundred names at a time, since what's fetched for them then stays in the cache.
pub fn Names.add_all(edit self, names: [Str]) -> List<Id> {
  while @slots.size < 2 * (@count() + names.size) { @grow() }
  hashes = names.map(name => hash_of(name))
  @prefetch(hashes)
  List.filled_by(names.size, at => @add(names[at], hashes[at]))
}

fn hash_of(name: Str) -> u32 { u32.wrap(xxh.xxh64(name)) }

// Returns the position in the table at which the search for this hash begins.
fn Names.home_of(self, hash: u32) -> Int { Int(hash) & (@slots.size - 1) }

fn Names.position_after(self, position: Int) -> Int { (position + 1) & (@slots.size - 1) }

// Returns the position of the name's slot, or else of the empty one where it belongs.
fn Names.position_of(self, name: Str, hash: u32) -> Int {
  var position = @home_of(hash)
  loop {
    slot = @slots[position]
    if slot.id == no_id or (slot.hash == hash and @name(slot.id) == name) { return position }
    position = @position_after(position)
  }
}

fn Names.add(edit self, name: Str, hash: u32) -> Id {
  require @count() < no_id

  position = @position_of(name, hash)
  if @slots[position].id == no_id {
    @slots[position] = Slot { hash, id: Id(@count()) }
    @text.add(name)
    @starts.push(@text.size)
  }

  @slots[position].id
}

// A lookup reads a slot, then an offset and then a name. Each pass here fetches one of those.
fn Names.prefetch(self, hashes: [u32]) {
  for hash in hashes { @slots.prefetch(@home_of(hash)) }

  var likely_ids = List<Id>()
  for hash in hashes {
    var position = @home_of(hash)
    while @slots[position].id != no_id and @slots[position].hash != hash {
      position = @position_after(position)
    }

    id = @slots[position].id
    if id == no_id { continue }
    @starts.prefetch(id)
    likely_ids.push(id)
  }

  for id in likely_ids {
    @text.bytes.prefetch(@starts[id])
    @text.bytes.prefetch(@starts[Int(id) + 1] - 1)
  }
}

fn Names.grow(edit self) {
  for slot in replace(edit @slots, List.filled(2 * @slots.size, empty_slot)) {
    if slot.id == no_id { continue }
    var position = @home_of(slot.hash)
    while @slots[position].id != no_id { position = @position_after(position) }
    @slots[position] = slot
  }
}
