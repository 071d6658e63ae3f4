// Reads which records a saved plan removes and keeps, the owning and sharing links that it cuts,
// and its new links. The rest of it is for people. plan_file.stet has the format.
import cores
import ./flags { set_of }
import ./graph { Kind, Link }
import ./graph_file { IndexedGraph }
import ./input { Input }
import ./listings { Listing }
import ./name_index { Batch, Word, batch_size, no_id }
import ./names { Id }
import ./pieces { Piece, Pieces, usual_piece_size }
import ./staleness { Stale }

pub type BadPlan = was_refused | unfinished | malformed(line_number: Int)

pub BadPlan is Shown {
  fn text(self) -> Text {
    match self {
      :was_refused => "this plan was refused"
      :unfinished => "this isn't a whole plan, since it doesn't end with a total"
      :malformed(line_number) => "line {line_number}: this isn't a line of a plan"
    }
  }
}

pub fn is_utf8(plan: Input) -> Bool {
  pieces = Pieces { file: plan, piece_size: usual_piece_size }
  runs = cores.map(pieces.runs(), first => {
    pieces.map_run(first, (_, piece) => piece.lines().utf8() is not none)
  })

  not runs.flatten().has(false)
}

// The plan has to be UTF-8.
pub fn parse(plan: Input, indexed: IndexedGraph, piece_size: Size = usual_piece_size) -> Listing {
  var listing = Listing { removed: set_of([], indexed.graph.record_count()) }
  var has_total = false, first_line = 1
  pieces = Pieces { file: plan, piece_size }
  runs = cores.map(pieces.runs(), first => {
    pieces.map_run(first, (_, piece) => read_piece(piece, indexed))
  })

  for found in runs.flatten() {
    if has_total and found.first_written is some(line) { fail BadPlan.malformed(first_line + line) }
    if found.missing is some(name) { fail Stale.missing(name) }
    match found.ending {
      :open => {}
      :total => has_total = true
      :refusal => fail BadPlan.was_refused
      :malformed(line) => fail BadPlan.malformed(first_line + line)
    }

    for id in found.removed { listing.removed.add(id) }
    listing.named.extend(found.named)
    listing.picked.extend(found.picked)
    listing.shown_as_ordinary.extend(found.shown_as_ordinary)
    for id in found.kept { listing.kept.add(id) }
    listing.unlinked.extend(found.unlinked)
    listing.added.extend(found.added)
    first_line += found.line_count
  }

  if not has_total { fail BadPlan.unfinished }
  listing
}

// What a piece of a plan says, as far as its first mistake. Its lines are counted from 0.
type Findings {
  removed: List<Id> = [],
  named: List<Id> = [],
  picked: List<Id> = [],
  shown_as_ordinary: List<Id> = [],
  kept: List<Id> = [],
  unlinked: List<Link> = [],
  added: List<Link> = [],
  missing: Text? = none,  // the first of its records that isn't in the graph
  ending: Ending = :open,
  first_written: Size? = none,  // the first line that isn't blank
  line_count: Size = 0,
}

type Ending = open | total | refusal | malformed(Size)

fn read_piece(piece: Piece, indexed: IndexedGraph) -> Findings {
  var found = Findings {}, listed = List<Word>(), requests = List<Size>(), next = piece.start
  var picks = List<Size>(), kept = List<Word>(), link_ends = List<Word>()
  var ordinary = List<Size>(), unlinks = List<Hold>()
  while next < piece.end and found.ending is :open | :total {
    start = next
    line = piece.text[start..][..piece.text[start..].find_or_end('\n')]
    number = found.line_count
    next += line.size + 1
    found.line_count += 1
    if is_blank(line) { continue }
    found.first_written = found.first_written else number

    (keyword, rest) = line.trim().cut(' ')
    rest_start = start + line.size - line.trim_start().size + keyword.size + 1
    if found.ending is :total {
      found.ending = :malformed(number)
    } else if keyword == "remove" and rest?.cut(' ') is some((name, some(reason))) {
      if reason == "(requested)" or reason == "(requested, permanent)" {
        requests.push(listed.size)
      }

      if reason == "(requested)" { ordinary.push(listed.size) }
      if reason.starts_with("(matches ") and reason.ends_with(")") { picks.push(listed.size) }
      listed.push(Word { start: rest_start, size: name.size })
    } else if keyword == "keep" and rest?.cut(' ') is some((name, some(_))) {
      kept.push(Word { start: rest_start, size: name.size })
    } else if keyword == "unlink" {
      if rest is some(words) and read_hold(words, rest_start) is some(hold) { unlinks.push(hold) }
    } else if keyword == "link"
        and rest?.split(' ').list() is some([home, verb, name])
        and verb == "shares" {
      link_ends.push(Word { start: rest_start, size: home.size })
      link_ends.push(Word { start: rest_start + home.size + " shares ".size, size: name.size })
    } else if keyword == "total:" {
      found.ending = :total
    } else if keyword == "refused:" {
      found.ending = :refusal
    } else {
      found.ending = :malformed(number)
    }
  }

  found.removed = look_up(listed, piece.text, indexed)
  found.named = requests.map(at => found.removed[at])
  found.picked = picks.map(at => found.removed[at])
  found.shown_as_ordinary = ordinary.map(at => found.removed[at])
  found.kept = look_up(kept, piece.text, indexed)
  found.unlinked = between_records(unlinks, piece.text, indexed)
  ends = look_up(link_ends, piece.text, indexed)
  missing = [
    first_missing(listed, found.removed),
    first_missing(kept, found.kept),
    first_missing(link_ends, ends),
  ].filter_map(word => word)

  if missing.min_by(word => word.start) is some(word) {
    found.missing = word.in_text(piece.text).utf8_lossy()
  } else {
    found.added = ends.chunks(2).map(pair => Link(pair[0], :shares, pair[1]))
  }

  found
}

// An owning or sharing link, whose names haven't been looked up.
data Hold { source: Word, kind: Kind, target: Word }

// `start` is where the words are in the piece.
fn read_hold(words: [u8], start: Size) -> Hold? {
  (source, some(rest)) = words.cut(' ') else return none
  (verb, some(target)) = rest.cut(' ') else return none
  Hold {
    source: Word { start, size: source.size },
    kind: try Kind.all.first_where(kind => kind.holds and verb == kind.name),
    target: Word { start: start + words.size - target.size, size: target.size },
  }
}

// A link whose record has gone since has gone too, so it's left out and isn't missed.
fn between_records(holds: [Hold], text: [u8], indexed: IndexedGraph) -> List<Link> {
  sources = look_up(holds.map(hold => hold.source), text, indexed)
  targets = look_up(holds.map(hold => hold.target), text, indexed)
  var links = List<Link>()
  for at, hold in holds {
    if sources[at] == no_id or targets[at] == no_id { continue }
    links.push(Link(sources[at], hold.kind, targets[at]))
  }

  links
}

fn first_missing(words: [Word], ids: [Id]) -> Word? { ids.find(no_id).map(at => words[at]) }

fn is_blank(line: [u8]) -> Bool {
  not (line.first() is some(byte) and byte.is_letter()) and line.utf8_lossy().is_blank()
}

fn look_up(words: [Word], text: [u8], indexed: IndexedGraph) -> List<Id> {
  var batch = Batch.new(), ids = List<Id>()
  for run in words.chunks(batch_size) {
    for at, word in run { batch.put(at, text, word, indexed.index) }
    _ = batch.find_all(indexed.index, indexed.graph.names, text, run.size)
    ids.extend(batch.ids[..run.size])
  }

  ids
}
