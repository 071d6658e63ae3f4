// Works out what goes with the requested records.
//
// A record goes if it's requested, if an owner of it goes, or if a sharer of it goes and it's out
// of reach. It's in reach if owning and sharing links lead to it from a permanent record, through
// records that stay. Each loss can put more records out of reach, so the two steps alternate.
//
// A graph can need a round for every few records, and marking all of it each time would be
// quadratic. So between markings, each record that loses a sharer is checked by a short search
// backward through its holders. Short searches go before long ones, and once they've cost about as
// much as a marking, a marking settles all that are left. So a round is only expensive if it has
// many doubts or many losses, which makes the worst case about size × √size, and most graphs
// linear.
import bitset { BitSet }
import ./flags { set_of }
import ./graph { Graph, id_of, is_share }
import ./holds { Holds }
import ./names { Id }

// The record in a reason is always an earlier loss.
pub type Reason = requested | owned_by(Id) | shared_by(Id)

pub data Loss { record: Id, reason: Reason }

pub data Trace {
  losses: List<Loss>,
  goes: BitSet,
  out_of_reach: BitSet,  // the losses, and the other records that were found to be
}

// `search_allowance` is how many steps of searching may come between markings. It changes the
// speed, and perhaps the order and reasons of the losses, but never which records go.
pub fn trace_losses(graph: Graph, requested: [Id], search_allowance: Size? = none) -> Trace {
  var holds = Holds.near(graph, requested) else Holds.all(graph)
  allowance = search_allowance else (graph.record_count() + graph.hold_count) / 2
  var tracer = Tracer.new(graph.record_count())
  for record in requested { tracer.lose(record, :requested) }

  loop {
    tracer.cascade_and_search(graph, holds, allowance)
    if tracer.doubts.all(waiting => waiting.is_empty()) { break }
    if not holds.is_complete { holds = Holds.all(graph) }
    tracer.out_of_reach = mark(graph, holds, tracer.goes).complement(graph.record_count())
    tracer.sweep()
  }

  Trace {
    losses: take tracer.losses,
    goes: take tracer.goes,
    out_of_reach: take tracer.out_of_reach,
  }
}

// A record that has lost this sharer, and goes too if it turns out to be out of reach.
//
// A doubt about a record that's in reach can be forgotten. If that changes, it's because a record
// on its route goes, which starts a new chain of doubts that leads to it.
data Doubt { record: Id, sharer: Id }

// A doubt starts at level 0, and moves up each time that its search runs out of steps. No search
// gives up at the last level, which allows more steps than a graph can have links.
const level_count = 16

fn step_limit(level: Int) -> Int { 4 << (2 * level) }

type Verdict = in_reach | out_of_reach | undecided

type Tracer {
  goes: BitSet,
  out_of_reach: BitSet,  // what's in it is certain, but it's only complete just after a marking
  doubts: List<Deque<Doubt>>,  // by level
  losses: List<Loss> = [],
  cascaded: Size = 0,      // how many of the losses have had their links followed
  visited: List<Id> = [],  // a search's queue, which is kept to save allocating it
}

fn Tracer.new(record_count: Size) -> Tracer {
  Tracer {
    goes: set_of([], record_count),
    out_of_reach: set_of([], record_count),
    doubts: List.filled_by(level_count, _ => Deque<Doubt>()),
  }
}

fn Tracer.is_settled(self) -> Bool { @cascaded == @losses.size }

fn Tracer.lose(edit self, record: Id, reason: Reason) {
  if not @goes.add(record) { return }
  @out_of_reach.add(record)
  @losses.push(Loss { record, reason })
}

// Loses all that the new losses own, and doubts all that they share.
fn Tracer.cascade(edit self, holds: Holds) {
  while not @is_settled() {
    lost = @losses[@cascaded].record
    @cascaded += 1
    for end in holds.targets.of(lost) {
      if is_share(end) {
        @doubts[0].push_back(Doubt { record: id_of(end), sharer: lost })
      } else {
        @lose(id_of(end), :owned_by(lost))
      }
    }
  }
}

// Settles doubts one at a time, until there are none or the allowance is spent. Every loss has been
// cascaded when it returns.
fn Tracer.cascade_and_search(edit self, graph: Graph, holds: Holds, allowance: Int) {
  var steps_left = allowance
  loop {
    @cascade(holds)
    if steps_left <= 0 { return }
    level = @doubts.find_where(waiting => not waiting.is_empty()) else return
    doubt = @doubts[level].pop_front() else panic("this level has a doubt")
    (verdict, steps) = @search(graph, holds, doubt.record, step_limit(level))
    steps_left -= steps
    match verdict {
      :in_reach => {}
      :out_of_reach => @lose(doubt.record, :shared_by(doubt.sharer))
      :undecided => @doubts[level + 1].push_back(doubt)
    }
  }
}

// Looks for a permanent record among the holders of `start`, their holders and so on, and returns
// the verdict and the number of links that it followed.
fn Tracer.search(
  edit self,
  graph: Graph,
  holds: Holds,
  start: Id,
  max_steps: Int,
) -> (Verdict, Int) {
  if @out_of_reach.has(start) { return (:out_of_reach, 0) }

  // Counting a record as out of reach also shows that it's been visited. If the search runs out of
  // holders, all that it visited really are, and otherwise they're taken out again.
  @visited.clear()
  @visit(start)
  var next = 0, steps = 0
  while next < @visited.size {
    record = @visited[next]
    next += 1
    if graph.permanent.has(record) { return (@abandon_search(:in_reach), steps) }
    for end in holds.sources.of(record) {
      holder = id_of(end)
      if steps == max_steps { return (@abandon_search(:undecided), steps) }
      steps += 1
      if not @out_of_reach.has(holder) { @visit(holder) }
    }
  }

  (:out_of_reach, steps)
}

fn Tracer.visit(edit self, record: Id) {
  @out_of_reach.add(record)
  @visited.push(record)
}

fn Tracer.abandon_search(edit self, verdict: Verdict) -> Verdict {
  for record in @visited { @out_of_reach.remove(record) }
  verdict
}

// Settles every doubt, just after a marking.
fn Tracer.sweep(edit self) {
  for level in 0..level_count {
    while @doubts[level].pop_front() is some(doubt) {
      if @out_of_reach.has(doubt.record) { @lose(doubt.record, :shared_by(doubt.sharer)) }
    }
  }
}

// Returns which records are in reach of the permanent collection.
fn mark(graph: Graph, holds: Holds, goes: BitSet) -> BitSet {
  var in_reach = copy graph.permanent
  in_reach.remove_all(goes)
  var queue = in_reach.list().map(id => Id(id)), next = 0
  while next < queue.size {
    for end in holds.targets.of(queue[next]) {
      record = id_of(end)
      if not goes.has(record) and in_reach.add(record) { queue.push(record) }
    }

    next += 1
  }

  in_reach
}
