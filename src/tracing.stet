// Works out what goes with the requested records.
//
// A record goes if it's requested, if an owner of it goes, or if a sharer of it goes and it's out
// of reach. It's in reach if owning and sharing links lead to it from a permanent record, through
// records that stay. Each loss can put more records out of reach, so the two steps alternate.
//
// A graph can need a round for every few records, and marking all of it each time would be
// quadratic. So between markings, each record that loses a sharer is checked by a short search
// backward through its holders. Short searches go before long ones, and once they've cost about as
// much as a marking, a marking settles all that are left. So a round is only expensive if it has
// many doubts or many losses, which makes the worst case about size × √size, and most graphs
// linear.
import bitset { BitSet }
import ./flags { set_of }
import ./forecasts { Doubt, Forecasts, Scene, Verdict }
import ./graph { Graph, id_of, is_share }
import ./groups { Groups }
import ./holds { Holds }
import ./marking
import ./names { Id }

// The record in a reason is always an earlier loss.
pub type Reason = requested | owned_by(Id) | shared_by(Id)

pub data Loss { record: Id, reason: Reason }

pub data Trace {
  losses: List<Loss>,
  goes: BitSet,
  out_of_reach: BitSet,  // the losses, and the other records that were found to be
}

// `search_allowance` is how many steps of searching may come between markings. It changes the
// speed, and perhaps the order and reasons of the losses, but never which records go. A queue's
// searches are forecast if it has at least `long_queue` doubts, which only changes the speed.
pub fn trace_losses(
  graph: Graph,
  requested: [Id],
  search_allowance: Size? = none,
  long_queue: Size = 512,
) -> Trace {
  var holds = Holds.near(graph, requested) else Holds.all(graph)
  allowance = search_allowance else (graph.record_count() + graph.hold_count) / 2
  var tracer = Tracer.new(graph.record_count(), long_queue)
  for record in requested { tracer.lose(record, :requested) }

  loop {
    tracer.cascade_and_search(graph.permanent, holds, allowance)
    if tracer.lowest_level() is none { break }
    if not holds.is_complete { holds = Holds.all(graph) }
    tracer.out_of_reach =
      marking.out_of_reach(graph.record_count(), holds.targets, graph.permanent, tracer.goes)
    tracer.sweep()
  }

  Trace {
    losses: take tracer.losses,
    goes: take tracer.goes,
    out_of_reach: take tracer.out_of_reach,
  }
}

// A doubt starts at level 0, and moves up each time that its search runs out of steps. No search
// gives up at the last level, which allows more steps than a graph can have links.
const level_count = 16

type Level = Int where 0 <= it < level_count

fn step_limit(level: Level) -> Int { 4 << (2 * level) }

// Only searches up to this level are forecast, and only this many steps' worth at a time.
const last_forecast_level = 2
const steps_per_forecast = 1 << 17

// A group is fetched in two steps, this many losses or doubts apart.
const fetch_distance = 16

// The doubts of one level.
//
// A doubt about a record that's in reach can be forgotten. If that changes, it's because a record
// on its route goes, which starts a new chain of doubts that leads to it.
type Queue {
  doubts: List<Doubt> = [],
  next: Size = 0,
  forecasts: Forecasts = Forecasts.empty(),
  first_forecast: Size = 0,  // the position of the doubt that they start with
}

type Tracer {
  goes: BitSet,
  out_of_reach: BitSet,  // what's in it is certain, but it's only complete just after a marking
  long_queue: Size,
  queues: [Queue; level_count] = [Queue {}; level_count],
  losses: List<Loss> = [],
  cascaded: Size = 0,      // how many of the losses have had their links followed
  visited: List<Id> = [],  // a search's queue, which is kept to save allocating it
}

fn Tracer.new(record_count: Size, long_queue: Size) -> Tracer {
  Tracer { goes: set_of([], record_count), out_of_reach: set_of([], record_count), long_queue }
}

inline fn Tracer.lowest_level(self) -> Level? {
  @queues.find_where(queue => queue.next < queue.doubts.size)
}

inline fn Tracer.lose(edit self, record: Id, reason: Reason) {
  if not @goes.add(record) { return }
  @out_of_reach.add(record)
  @losses.push(Loss { record, reason })
}

// Loses all that the new losses own, and doubts all that they share.
inline fn Tracer.cascade(edit self, targets: Groups) {
  while @cascaded < @losses.size {
    if @cascaded + 2 * fetch_distance < @losses.size {
      targets.prefetch_start(@losses[@cascaded + 2 * fetch_distance].record)
      targets.prefetch_ends(@losses[@cascaded + fetch_distance].record)
    }

    lost = @losses[@cascaded].record
    @cascaded += 1
    for end in targets.of(lost) {
      if is_share(end) {
        @queues[0].doubts.push(Doubt { record: id_of(end), sharer: lost })
      } else {
        @lose(id_of(end), :owned_by(lost))
      }
    }
  }
}

// Settles doubts one at a time, until there are none or the allowance is spent. Every loss has been
// cascaded when it returns.
simd fn Tracer.cascade_and_search(edit self, permanent: BitSet, holds: Holds, allowance: Int) {
  var steps_left = allowance
  loop {
    @cascade(holds.targets)
    if steps_left <= 0 { return }
    level = @lowest_level() else return
    position = @queues[level].next
    doubt = @queues[level].doubts[position]
    (verdict, steps) = if @out_of_reach.has(doubt.record) {
      (Verdict.out_of_reach, 0)
    } else {
      @forecast(permanent, holds, level)
        else @search(permanent, holds.sources, doubt.record, step_limit(level))
    }

    @queues[level].advance()
    steps_left -= steps
    match verdict {
      :in_reach => {}
      :out_of_reach => @lose(doubt.record, :shared_by(doubt.sharer))
      :undecided => @queues[level + 1].doubts.push(doubt)
    }
  }
}

inline fn Queue.advance(edit self) {
  @next += 1
  if @next == @doubts.size { @clear() }
}

fn Queue.clear(edit self) {
  @doubts.clear()
  (@next, @first_forecast) = (0, 0)
  if @forecasts.count > 0 { @forecasts = Forecasts.empty() }
}

// Does as `search` would for the level's next doubt, if there's a forecast that still holds.
inline fn Tracer.forecast(
  edit self,
  permanent: BitSet,
  holds: Holds,
  level: Level,
) -> (Verdict, Int)? {
  edit queue = @queues[level]
  if queue.next >= queue.first_forecast + queue.forecasts.count {
    if level > last_forecast_level or queue.doubts.size - queue.next < @long_queue { return none }
    scene = Scene { sources: holds.sources, permanent, out_of_reach: @out_of_reach }
    doubts = queue.doubts[queue.next..].first_items(steps_per_forecast / step_limit(level))
    queue.forecasts = Forecasts.of(doubts, scene, u8(step_limit(level)))
    queue.first_forecast = queue.next
  }

  at = queue.next - queue.first_forecast
  if at + 2 * fetch_distance < queue.forecasts.count {
    holds.targets.prefetch_start(queue.doubts[queue.next + 2 * fetch_distance].record)
    holds.targets.prefetch_ends(queue.doubts[queue.next + fetch_distance].record)
  }

  if not queue.forecasts.holds_true(at, @out_of_reach) { return none }
  outcome = queue.forecasts.outcome(at)
  if outcome.verdict is :out_of_reach {
    for record in queue.forecasts.visited(at) { @out_of_reach.add(record) }
  }

  (outcome.verdict, Int(outcome.steps))
}

// Looks for a permanent record among the holders of `start`, their holders and so on, and returns
// the verdict and the number of links that it followed.
fn Tracer.search(
  edit self,
  permanent: BitSet,
  sources: Groups,
  start: Id,
  max_steps: Int,
) -> (Verdict, Int) {
  // Counting a record as out of reach also shows that it's been visited. If the search runs out of
  // holders, all that it visited really are, and otherwise they're taken out again.
  @visited.clear()
  @visit(start)
  var next = 0, steps = 0
  while next < @visited.size {
    record = @visited[next]
    next += 1
    if permanent.has(record) { return (@abandon_search(:in_reach), steps) }
    holders = sources.of(record)
    steps += holders.size
    if steps > max_steps { return (@abandon_search(:undecided), max_steps) }
    for end in holders { @visit(id_of(end)) }
  }

  (:out_of_reach, steps)
}

inline fn Tracer.visit(edit self, record: Id) {
  if @out_of_reach.add(record) { @visited.push(record) }
}

fn Tracer.abandon_search(edit self, verdict: Verdict) -> Verdict {
  for record in @visited { @out_of_reach.remove(record) }
  verdict
}

// Settles every doubt, just after a marking.
fn Tracer.sweep(edit self) {
  for level in 0..level_count {
    queue = replace(edit @queues[level], Queue {})
    for doubt in queue.doubts[queue.next..] {
      if @out_of_reach.has(doubt.record) { @lose(doubt.record, :shared_by(doubt.sharer)) }
    }
  }
}
