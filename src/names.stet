// Numbers the records' names, so that the rest of the program can work on arrays.

// A record's number. They count up from 0, in the order in which the names first appear.
pub type Id = u32

pub type Names { ids: Map<Text, Id> = Map() }

pub fn Names.new() -> Names { Names {} }

pub fn Names.count(self) -> Size { @ids.size }

pub fn Names.name(self, id: Id) -> Str { @ids.key_at(id) }

pub fn Names.find(self, name: Str) -> Id? { @ids.get(name) }

// Returns the name's id, which is the next free one if the name is new.
pub fn Names.add(edit self, name: Str) -> Id { @ids.get_or_insert(name, Id(@ids.size)) }
