// Splits a piece of a saved plan into lines, and says what kind each is. plan_file.stet has the
// format.
import ./graph { Kind }
import ./name_index { Word }
import ./pieces { Piece }

// A `Name` is a Word of the piece at first, and an Id once it's been looked up.
pub type PlanLine<Name> =
  | blank
  | remove(Name, Cause)
  | keep(Name)
  | unlink(source: Name, Kind, target: Name)  // of a link that owns or shares
  | other_unlink                              // even a damaged one
  | link(home: Name, kept: Name)
  | total
  | refusal
  | malformed

// Why a line says that its record goes.
pub type Cause = named(says_permanent: Bool) | picked | other

// Stops after the first line that rules the plan out, so a large file of another kind costs little.
pub fn parse(piece: Piece) -> List<PlanLine<Word>> {
  var lines = List<PlanLine<Word>>(), left = Span { bytes: piece.lines(), start: piece.start }
  while left.cut('\n') is (text, some(rest)) {
    line = parse_line(text)
    lines.push(line)
    if line is :refusal | :malformed { break }
    left = rest
  }

  lines
}

inline fn parse_line(text: Span) -> PlanLine<Word> {
  if is_blank(text.bytes) { return :blank }
  (keyword, rest) = text.trim().cut(' ')
  if keyword.bytes == "remove" and rest?.cut(' ') is some((name, some(reason))) {
    :remove(name.word(), cause_in(reason.bytes))
  } else if keyword.bytes == "keep" and rest?.cut(' ') is some((name, some(_))) {
    :keep(name.word())
  } else if keyword.bytes == "unlink" {
    parse_unlink(rest) else :other_unlink
  } else if keyword.bytes == "link" {
    parse_link(rest) else :malformed
  } else if keyword.bytes == "total:" {
    :total
  } else if keyword.bytes == "refused:" {
    :refusal
  } else {
    :malformed
  }
}

fn is_blank(line: [u8]) -> Bool {
  not (line.first() is some(byte) and byte.is_letter()) and line.utf8_lossy().is_blank()
}

inline fn cause_in(reason: [u8]) -> Cause {
  if reason == "(requested)" { return :named(says_permanent: false) }
  if reason == "(requested, permanent)" { return :named(says_permanent: true) }
  if reason.starts_with("(matches ") and reason.ends_with(")") { :picked } else { :other }
}

inline fn parse_unlink(words: Span?) -> PlanLine<Word>? {
  (source, verb, target) = try split_link(try words)
  kind = try Kind.all.first_where(kind => kind.holds and verb.bytes == kind.name)
  :unlink(source.word(), kind, target.word())
}

inline fn parse_link(words: Span?) -> PlanLine<Word>? {
  (home, verb, kept) = try split_link(try words)
  if verb.bytes != "shares" or kept.bytes.has(' ') { return none }
  :link(home.word(), kept.word())
}

inline fn split_link(words: Span) -> (Span, Span, Span)? {
  (source, some(rest)) = words.cut(' ') else return none
  (verb, some(target)) = rest.cut(' ') else return none
  (source, verb, target)
}

// Returns the names on these lines, in the order in which `map_names` comes to them.
pub fn names_in(lines: [PlanLine<Word>]) -> List<Word> {
  var names = List<Word>()
  for line in lines {
    _ = map_names(line, name => {
      names.push(name)
      name
    })
  }

  names
}

pub inline fn map_names<Name: Plain>(line: PlanLine<Word>, f: fn(Word) -> Name) -> PlanLine<Name> {
  match line {
    :remove(name, cause) => :remove(f(name), cause)
    :keep(name) => :keep(f(name))
    :unlink(source, kind, target) => :unlink(f(source), kind, f(target))
    :link(home, kept) => :link(f(home), f(kept))
    :blank => :blank
    :other_unlink => :other_unlink
    :total => :total
    :refusal => :refusal
    :malformed => :malformed
  }
}

// Some of a piece's text, and where that starts.
data Span { bytes: [u8], start: Size }

inline fn Span.word(self) -> Word { Word { start: @start, size: @bytes.size } }

inline fn Span.trim(self) -> Span {
  trimmed = @bytes.trim_start()
  Span { bytes: trimmed.trim_end(), start: @start + @bytes.size - trimmed.size }
}

inline fn Span.cut(self, separator: u8) -> (Span, Span?) {
  at = @bytes.find(separator) else return (self, none)
  before = Span { bytes: @bytes[..at], start: @start }
  (before, Span { bytes: @bytes[at + 1..], start: @start + at + 1 })
}
