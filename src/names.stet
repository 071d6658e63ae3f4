// The records' names, which are numbered so that the rest of the program can work on arrays.
//
// Names of one size lie end to end on one shelf, so a name's place follows from its number, and
// nothing else is stored for it.
import masks

// A record's number. They count up from 0, shelf by shelf, in the order of the declarations.
pub type Id = u32

// A short name fits in a vector. Its shelf's number is its size, and all the others share shelf 0.
pub const max_short_size = 32
pub const shelf_count = max_short_size + 1
pub const long_shelf = 0

pub type Shelf = Int where 0 <= it < shelf_count

pub fn shelf_for(name_size: Size) -> Shelf {
  if name_size <= max_short_size { name_size } else { long_shelf }
}

const small_size = 1 << 18

// Names that are still being collected.
pub type Shelves {
  bytes: [List<u8>; shelf_count] = [List<u8>(); shelf_count],
  long_starts: List<Size> = [0],  // long name n is between starts n and n + 1
}

pub fn Shelves.new() -> Shelves { Shelves {} }

pub fn Shelves.add(edit self, name: [u8]) {
  require name.size > 0

  shelf = shelf_for(name.size)
  @bytes[shelf].extend(name)
  if shelf == long_shelf { @long_starts.push(@bytes[long_shelf].size) }
}

// The name is at the start of the window. Copying all of that is quicker than copying just the
// name.
inline fn add_short(edit text: List<u8>, window: [u8], size: Size) {
  end = text.size + size
  text.extend(window[..max_short_size])
  text.truncate(end)
}

pub inline fn Shelves.add_short(edit self, window: [u8], size: Shelf) {
  require size > 0

  add_short(edit @bytes[size], window, size)
}

// A shelf that grows large is given room for `large_size` bytes at once. That costs nothing until
// it's used, and puts the shelf in huge pages, which are much quicker to read at random.
pub fn Shelves.add_all(edit self, later: Shelves, large_size: Size) {
  for start in later.long_starts[1..] { @long_starts.push(@bytes[long_shelf].size + start) }
  for shelf, bytes in later.bytes {
    if @bytes[shelf].size <= small_size < @bytes[shelf].size + bytes.size {
      @bytes[shelf].reserve(large_size)
    }

    @bytes[shelf].extend(bytes)
  }
}

pub fn Shelves.count_on(self, shelf: Shelf) -> Size {
  if shelf == long_shelf { @long_starts.size - 1 } else { @bytes[shelf].size / shelf }
}

pub type Names {
  bytes: [List<u8>; shelf_count],  // each is padded, so that any name can be read as a vector
  long_starts: List<Size>,
  first_ids: [Id; shelf_count + 1],  // by shelf, and then the number of names
}

pub fn Names.of(take shelves: Shelves) -> Names {
  var first_ids = [Id(0); shelf_count + 1]
  for shelf in 0..shelf_count {
    first_ids[shelf + 1] = first_ids[shelf] + Id(shelves.count_on(shelf))
  }

  var bytes = take shelves.bytes
  for edit shelf in bytes { shelf.grow_by(max_short_size, 0) }
  Names { bytes, long_starts: take shelves.long_starts, first_ids }
}

pub fn Names.count(self) -> Size { @first_ids[shelf_count] }

pub fn Names.first_id_on(self, shelf: Shelf) -> Id { @first_ids[shelf] }

pub fn Names.count_on(self, shelf: Shelf) -> Size { @first_ids[shelf + 1] - @first_ids[shelf] }

// Returns the shelf's names end to end, and its padding.
pub fn Names.on(self, shelf: Shelf) -> [u8] { @bytes[shelf] }

inline fn Names.shelf_of(self, id: Id) -> Shelf {
  masks.bitmask_x32(k => @first_ids[k + 1] <= id).count_ones()
}

pub fn Names.bytes_of(self, id: Id) -> [u8] {
  shelf = @shelf_of(id)
  @bytes_at(shelf, id - @first_ids[shelf])
}

// A name that's on its way to the cache. It's at the start of `window`.
pub type Fetched { window: [u8], size: Size }

pub inline fn Names.fetch(self, id: Id) -> Fetched {
  shelf = @shelf_of(id)
  if shelf == long_shelf {
    name = @bytes_of(id)
    name.prefetch(0)
    return Fetched { window: name, size: name.size }
  }

  window = @bytes[shelf][Int(id - @first_ids[shelf]) * shelf..][..max_short_size]
  window.prefetch(0)
  window.prefetch(max_short_size - 1)
  Fetched { window, size: shelf }
}

pub inline fn Fetched.add_to(self, edit text: List<u8>) {
  if @size > max_short_size { text.extend(@window) } else { add_short(edit text, @window, @size) }
}

// Returns a vector's worth of bytes that start with the name, if `id` is that of one of this size.
pub inline fn Names.window_of(self, id: Int, size: Shelf) -> [u8]? {
  offset = (id - @first_ids[size]) * size
  if offset < 0 or offset >= @bytes[size].size - max_short_size { return none }
  @bytes[size][offset..offset + max_short_size]
}

// `id` needn't be any name's.
pub fn Names.is_name_of(self, id: Int, name: [u8]) -> Bool {
  shelf = shelf_for(name.size)
  position = id - @first_ids[shelf]
  0 <= position < @count_on(shelf) and @bytes_at(shelf, position) == name
}

fn Names.bytes_at(self, shelf: Shelf, position: Size) -> [u8] {
  if shelf == long_shelf {
    @bytes[long_shelf][@long_starts[position]..@long_starts[position + 1]]
  } else {
    @bytes[shelf][position * shelf..][..shelf]
  }
}

pub fn Names.name(self, id: Id) -> Str { @bytes_of(id).utf8() else panic("names are UTF-8") }
