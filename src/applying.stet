// Takes a saved plan's records out of the graph file, and adds its links. Runs on the same graph
// take turns, and each replaces the whole file or none of it.
import bitset { BitSet }
import cores
import io
import system { Disk, OpenFile }
import tasks
import ./draft { Draft, FileChanged }
import ./graph { Graph, Link }
import ./graph_file
import ./input { Input }
import ./listings { Listing }
import ./pieces { Piece, Pieces, usual_piece_size }
import ./plan_file
import ./removal
import ./saved_plan
import ./staleness

// Starts again each time that an attempt fails with FileChanged, and at no other time.
pub fn apply(path: Path, plan: Input, piece_size: Size = usual_piece_size) {
  claim never uses files except [files.read, attempt]
  claim if succeeds { attempt returned _ }

  var reading = Reading.in_pieces
  loop {
    return attempt(path, plan, reading, piece_size) catch FileChanged(_) {
      reading = :whole
      continue
    }
  }
}

type Reading =
  | in_pieces  // at first, so that little of the graph is ever in memory
  | whole      // after a change, since one copy takes less time to make

fn attempt(path: Path, plan: Input, reading: Reading, piece_size: Size) {
  // The draft only replaces the file once it's been filled from a checked listing, and synced.
  claim before Draft.publish(draft) {
    last fill(filled, file, planned, listing, _) returned _
      and identical(filled, draft)
      and is_checked(file, plan, planned, listing)
      and (if file is :file(_, stamp) { stamp == draft.original })
      and fill.calls.size == 1
      and Draft.sync returned _
  }

  claim before Draft.sync(_) { fill called }

  // A copy has no stamp of its own, so the draft's has to come first.
  claim before input.read_whole(_) { Draft.begin returned _ }

  // There's no other way to change it. The update that waits for a turn has no room for any bytes.
  claim before io.update(_, max_bytes, _, _) { max_bytes == 0 }
  claim never uses OpenFile.write_at except [fill, io.update]
  claim never uses files except [
    files.read,
    io.sync,
    io.sync_parent,
    io.update,
    Disk.open_to_change,
    Disk.draft_in_turn,
    OpenFile.write_at,
    Disk.sync_yielding,
    Draft.publish,
    Disk.unlink,
  ]

  // It's only done once it has replaced the file, or found that there's nothing to change.
  claim if succeeds {
    Disk.publish returned :done
      or (last staleness.check_up_to_date(_, listing) returned _
        and listing.removed.is_empty()
        and listing.added.is_empty())
  }

  draft = Draft.begin(path)
  outcome = replace_graph(draft, plan, reading, piece_size) catch e {
    draft.discard()

    // A reading in pieces reports any change this way. With a whole copy, it means that the graph
    // changes too often to be read, or that the plan has changed, and trying again wouldn't help.
    if e is io.Error { reason: :changed, .. } and reading is :in_pieces { fail FileChanged {} }
    fail e
  }

  match outcome {
    :replaced => io.sync_parent(draft.target)
    :nothing_to_change => {
      draft.discard()
      io.sync(path)
    }
  }
}

// The graph was read from this file, this is what the plan lists, and that passed the check.
spec fn is_checked(file: Input, plan: Input, graph: Graph, listing: Listing) -> Bool {
  any read_both(from, saved, _) returned both {
    identical(from, file)
      and identical(saved, plan)
      and identical(both.0, graph)
      and identical(both.1, listing)
      and any staleness.check_up_to_date(checked, listed) returned _ {
        identical(checked, graph) and identical(listed, listing)
      }
  }
}

type Outcome = replaced | nothing_to_change

fn replace_graph(draft: Draft, plan: Input, reading: Reading, piece_size: Size) -> Outcome {
  file = match reading {
    :in_pieces => Input.open(draft.target)
    :whole => Input.memory(input.read_whole(draft.target))
  }

  if file is :file(_, stamp) and stamp != draft.original { fail FileChanged {} }
  (graph, listing) = read_both(file, plan, piece_size)
  if listing.changes_nothing() {
    staleness.check_up_to_date(graph, listing)
    return :nothing_to_change
  }

  fill_and_check(draft, file, graph, listing, piece_size)
  draft.publish()
  :replaced
}

// The draft is written first, so that it goes to the disk while the plan is checked. If both of
// those fail, it's the plan that gets the blame.
fn fill_and_check(draft: Draft, file: Input, graph: Graph, listing: Listing, piece_size: Size) {
  unwritten = failure_of(() => fill(draft, file, graph, listing, piece_size))
  (_, unsynced) = tasks.all(
    () => staleness.check_up_to_date(graph, listing),
    () => failure_of(() => draft.sync()),
  )

  if (unwritten else unsynced) is some(failure) { fail failure }
}

fn fill(draft: Draft, file: Input, graph: Graph, listing: Listing, piece_size: Size) {
  claim before kept_of(pieces, _, from, without) {
    identical(pieces.file, file) and identical(from, graph) and identical(without, listing.removed)
  }

  // It writes the listing's links too.
  claim if succeeds {
    any Draft.write_at(written, _, bytes) returned _ {
      identical(written, draft) and is_ending(bytes, graph, listing)
    }
  }

  pieces = Pieces { file, piece_size }
  Written { size, last_byte } = cores.fold(
    pieces.runs(),
    :in_order,
    Written {},
    first => kept_of(pieces, first, graph, listing.removed),
    (edit written, take run) => for kept in run {
      draft.write_at(written.size, kept)
      written.size += kept.size
      if not kept.is_empty() { written.last_byte = kept.last() }
    },
  )

  draft.write_at(size, ending(graph, listing.added, last_byte))
}

data Written { size: Size = 0, last_byte: u8? = none }

// Returns what follows the lines that stay, given the last byte of those.
fn ending(graph: Graph, added: [Link], last_byte: u8?) -> List<u8> {
  if added.is_empty() { return [] }
  concat([
    if last_byte == '\n' { "" } else { "\n" },
    plan_file.format_links("", graph.names, added),
  ])
}

spec fn is_ending(bytes: [u8], graph: Graph, listing: Listing) -> Bool {
  last ending(from, added, _) returned made
    and identical(from, graph)
    and added == listing.added
    and made == bytes
}

fn read_both(file: Input, plan: Input, piece_size: Size) -> (Graph, Listing) {
  claim if succeeds {
    any graph_file.read(from, _, _) returned indexed {
      identical(from, file)
        and identical(indexed.graph, result.0)
        and any saved_plan.parse(saved, names, _) returned listing {
          identical(saved, plan) and identical(names, indexed) and identical(listing, result.1)
        }
    }
  }

  indexed = graph_file.read(file, piece_size)
  listing = saved_plan.parse(plan, indexed)
  (take indexed.graph, listing)
}

fn failure_of(step: fn() fails io.Error) -> io.Error? {
  step() catch e { return e }
  none
}

// Returns what stays of each piece of a run. They're the pieces that became the graph's parts.
fn kept_of(pieces: Pieces, first: Size, graph: Graph, removed: BitSet) -> List<List<u8>> {
  pieces.map_run(first, (number, piece) => {
    claim before Piece.keep_lines(_, flags) {
      last removal.lines_that_stay(part, without) returned chosen
        and chosen == flags
        and identical(graph.parts.get(number), part)
        and identical(without, removed)
    }

    // The flags are only used on the text that they were chosen for.
    claim before Piece.keep_lines(text, _) {
      if pieces.file is :file(..) { graph.checksums.get(number) == text.checksum() }
    }

    pieces.check_unchanged(piece, graph.checksums[number])
    piece.keep_lines(removal.lines_that_stay(graph.parts[number], removed))
  })
}
