// Takes a saved plan's records out of the graph file. Runs on the same graph take turns, and each
// replaces the whole file or none of it.
import bitset { BitSet }
import cores
import file_changes
import io
import tasks
import ./draft { Draft }
import ./graph { Graph }
import ./graph_file
import ./input { Input }
import ./pieces { Pieces, usual_piece_size }
import ./removal { Listing }
import ./saved_plan

pub fn apply(path: Path, plan: Input) {
  // Either way, the file is only replaced once the plan has been checked against it.
  claim before Draft.publish_if_still(_, _) { last removal.check_up_to_date returned _ }
  claim before file_changes.Snapshot.replace_if_unchanged(_, _, _, _) {
    last removal.check_up_to_date returned _
  }

  if Draft.begin(path) is some(draft) {
    original = prepare(draft, path, plan) catch e {
      draft.discard()
      if e is not io.Error(io.Error { reason: :changed, .. }) { fail e }
      return apply_in_memory(path, plan)
    }

    if original is some(stat) and draft.publish_if_still(stat) { return }
    draft.discard()
  }

  apply_in_memory(path, plan)
}

// This is the usual way, which never has much of the file in memory. It fills and syncs the draft,
// and returns what the file was like, or none if it leaves the job to the other way.
fn prepare(draft: Draft, path: Path, plan: Input) -> io.Stat? {
  file = Input.open(path)
  :file(_, original) = file else return none
  (graph, listing) = read_both(file, plan, usual_piece_size)
  if listing.removed.is_empty() { return none }

  // The draft is written first, so that it goes to the disk while the plan is checked. If both of
  // those fail, it's the plan that gets the blame.
  unwritten = failure_of(() => {
    pieces = Pieces { file, piece_size: usual_piece_size }
    _ = cores.fold(
      pieces.runs(),
      :in_order,
      0,
      first => kept_of(pieces, first, graph, listing.removed),
      (edit size, take run) => for kept in run {
        draft.write_at(size, kept)
        size += kept.size
      },
    )
  })

  (_, unsynced) =
    tasks.all(() => removal.check_up_to_date(graph, listing), () => failure_of(() => draft.sync()))

  if (unwritten else unsynced) is some(failure) { fail failure }
  original
}

fn read_both(file: Input, plan: Input, piece_size: Size) -> (Graph, Listing) {
  indexed = graph_file.read(file, piece_size)
  listing = saved_plan.parse(plan, indexed)
  (take indexed.graph, listing)
}

fn failure_of(step: fn() fails io.Error) -> io.Error? {
  step() catch e { return e }
  none
}

// This way follows a link, and starts again if the file is changed meanwhile.
fn apply_in_memory(path: Path, plan: Input) {
  loop {
    found = file_changes.snapshot(path)
    contents = found.bytes else fail io.error(path, :missing)
    kept = after_plan(:memory(copy contents), plan)
    if kept.size == contents.size { return io.sync(path) }
    found.replace_if_unchanged(path, kept) catch io.Error { reason: :changed, .. } { continue }
    return
  }
}

pub fn after_plan(file: Input, plan: Input, piece_size: Size = usual_piece_size) -> List<u8> {
  (graph, listing) = read_both(file, plan, piece_size)
  removal.check_up_to_date(graph, listing)
  pieces = Pieces { file, piece_size }
  var kept = List<u8>()
  kept.reserve(file.size())
  cores.fold(
    pieces.runs(),
    :in_order,
    kept,
    first => kept_of(pieces, first, graph, listing.removed),
    (edit all, take run) => for bytes in run { all.extend(bytes) },
  )
}

// Returns what stays of each piece of a run. They're the pieces that became the graph's parts.
fn kept_of(pieces: Pieces, first: Size, graph: Graph, removed: BitSet) -> List<List<u8>> {
  pieces.map_run(first, (number, piece) => {
    piece.keep_lines(removal.lines_that_stay(graph.parts[number], removed))
  })
}
