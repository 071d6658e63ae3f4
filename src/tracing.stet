// Works out what goes with the requested records.
//
// A record goes if it's requested, if an owner of it goes and it isn't kept, or if a sharer of it
// goes and it's out of reach. It's in reach if owning and sharing links lead to it from a root,
// which is a permanent or kept record, through records that stay. Each loss can put more records
// out of reach, so the two steps alternate.
//
// A graph can need a round for every few records, and marking all of it each time would be
// quadratic. So between markings, each record that loses a sharer is checked by a short search
// backward through its holders. Short searches go before long ones, and once they've cost about as
// much as a marking, a marking settles all that are left. So a round is only expensive if it has
// many doubts or many losses, which makes the worst case about size × √size, and most graphs
// linear.
//
// The losses are found in one order, on one core, so a plan doesn't depend on the machine. Other
// cores help by forecasting the searches of a long queue (forecasts.stet) and by marking. A small
// plan only groups the links that are near it (holds.stet).
import bitset { BitSet }
import parallel
import ./forecasts { Doubt, Forecasts, Outcome, Scene, Verdict }
import ./graph { Graph, id_of, is_share }
import ./groups { Groups }
import ./holds { Holds }
import ./id_sets { set_of }
import ./marking
import ./names { Id }

// The record in a reason is always an earlier loss.
pub type Reason = requested | owned_by(Id) | shared_by(Id)

pub data Loss { record: Id, reason: Reason }

// A record that was out of reach once there had been this many losses.
pub data Finding { record: Id, loss_count: u32 }

pub data Trace {
  losses: List<Loss>,
  goes: BitSet,
  findings: List<Finding>,  // for the audit. It leaves out a record that was lost there and then
  sources: Groups,          // for the audit, which looks for routes in them
}

// The cores share out the work once `long_queue` doubts or losses are waiting, in batches of about
// `batch_steps` steps. That only changes the speed.
pub data Pace { long_queue: Size = 512, batch_steps: Size = 1 << 17 }

// `search_allowance` is how many steps of searching may come between markings. It changes the
// speed, and perhaps the order and reasons of the losses, but never which records go.
pub fn trace_losses(
  graph: Graph,
  requested: [Id],
  kept: BitSet,
  search_allowance: Size? = none,
  pace: Pace = Pace {},
) -> Trace {
  var holds = Holds.near(graph, requested) else Holds.all(graph)
  allowance = search_allowance else (graph.record_count() + graph.hold_count) / 2
  roots = graph.roots(kept)
  var tracer = Tracer.new(graph.record_count()), trail = List<Id>()
  for record in requested { tracer.lose(record, :requested) }

  loop {
    tracer.steps_left = allowance
    tracer.settle_below(Setting { roots, kept, holds, pace }, level_count)
    if tracer.lowest_level(level_count) is none { break }
    if not holds.is_complete { holds = Holds.all(graph) }
    tracer.sweep(marking.out_of_reach(graph, roots, holds.targets, tracer.goes, edit trail))
  }

  Trace {
    sources: holds.into_sources(),
    losses: take tracer.losses,
    goes: take tracer.goes,
    findings: take tracer.findings,
  }
}

// A doubt starts at level 0, and moves up each time that its search runs out of steps. No search
// gives up at the last level, which allows more steps than a graph can have links.
const level_count = 16

type Level = Int where 0 <= it < level_count

fn step_limit(level: Level) -> Int { 4 << (2 * level) }

// Only searches up to this level are forecast.
const last_forecast_level = 2

// A group is fetched in two steps, this many losses or doubts apart.
const fetch_distance = 16

// The doubts of one level.
//
// A doubt about a record that's in reach can be forgotten. If that changes, it's because a record
// on its route goes, which starts a new chain of doubts that leads to it.
type Queue { doubts: List<Doubt> = [], next: Size = 0 }

fn Queue.waiting(self) -> [Doubt] { @doubts[@next..] }

type Tracer {
  goes: BitSet,
  out_of_reach: BitSet,  // what's in it is certain, but it's only complete just after a marking
  steps_left: Int = 0,   // until the next marking
  queues: [Queue; level_count] = [Queue {}; level_count],
  losses: List<Loss> = [],
  findings: List<Finding> = [],
  cascaded: Size = 0,      // how many of the losses have had their links followed
  visited: List<Id> = [],  // a search's queue, which is kept to save allocating it
}

// What the tracer reads.
data Setting { roots: read BitSet, kept: read BitSet, holds: read Holds, pace: Pace }

fn Tracer.new(record_count: Size) -> Tracer {
  Tracer { goes: set_of([], record_count), out_of_reach: set_of([], record_count) }
}

inline fn Tracer.lowest_level(self, below: Int) -> Level? {
  @queues[..below].find_where(queue => queue.next < queue.doubts.size)
}

inline fn Tracer.lose(edit self, record: Id, reason: Reason) {
  if not @goes.add(record) { return }
  @out_of_reach.add(record)
  @losses.push(Loss { record, reason })
}

inline fn Tracer.note_finding(edit self, record: Id) {
  @findings.push(Finding { record, loss_count: u32(@losses.size) })
}

// Loses all that the new losses own, unless it's kept, and doubts all that they share.
inline fn Tracer.cascade(edit self, setting: Setting) {
  targets = setting.holds.targets
  while @cascaded < @losses.size {
    if @losses.size - @cascaded >= setting.pace.long_queue {
      @cascade_batch(setting)
      continue
    }

    lost = @losses[@cascaded].record
    @cascaded += 1
    if targets.is_known_empty(lost) { continue }
    for end in targets.of(lost) {
      if is_share(end) {
        @queues[0].doubts.push(Doubt { record: id_of(end), sharer: lost })
      } else if not setting.kept.has(id_of(end)) {
        @lose(id_of(end), :owned_by(lost))
      }
    }
  }
}

const losses_per_chunk = 512

// The cores read the links of many losses at once.
fn Tracer.cascade_batch(edit self, setting: Setting) {
  batch = @losses[@cascaded..].first_items(setting.pace.batch_steps)
  @cascaded += batch.size
  found = parallel.map(batch.chunks(losses_per_chunk).list(), losses => {
    links_from(losses, setting.holds.targets, setting.kept)
  })

  for (owned, shared) in found {
    for loss in owned { @lose(loss.record, loss.reason) }
    @queues[0].doubts.extend(shared)
  }
}

// Returns what these losses own that isn't kept, and what they share.
simd fn links_from(losses: [Loss], targets: Groups, kept: BitSet) -> (List<Loss>, List<Doubt>) {
  for loss in losses { targets.prefetch_start(loss.record) }
  groups = losses.map(loss => {
    ends = targets.of(loss.record)
    ends.prefetch(0)
    ends
  })

  var owned = List<Loss>(), shared = List<Doubt>()
  for at, loss in losses {
    for end in groups[at] {
      if is_share(end) {
        shared.push(Doubt { record: id_of(end), sharer: loss.record })
      } else if not kept.has(id_of(end)) {
        owned.push(Loss { record: id_of(end), reason: :owned_by(loss.record) })
      }
    }
  }

  (owned, shared)
}

// Settles the doubts of the levels below this one, lowest first, until there are none or the
// allowance is spent. Every loss has been cascaded when it returns.
simd fn Tracer.settle_below(edit self, setting: Setting, below: Int) {
  loop {
    @cascade(setting)
    if @steps_left <= 0 { return }
    level = @lowest_level(below) else return
    if level <= last_forecast_level and @queues[level].waiting().size >= setting.pace.long_queue {
      @settle_by_forecasts(setting, level)
    } else {
      doubt = @queues[level].waiting()[0]
      @conclude(level, doubt, @search(setting, doubt.record, step_limit(level)))
    }

    edit queue = @queues[level]
    if queue.next == queue.doubts.size {
      queue.doubts.clear()
      queue.next = 0
    }
  }
}

// Acts on the outcome of the search for the level's next doubt.
inline fn Tracer.conclude(edit self, level: Level, doubt: Doubt, outcome: (Verdict, Int)) {
  @queues[level].next += 1
  @steps_left -= outcome.1
  match outcome.0 {
    :in_reach => {}
    :out_of_reach => @lose(doubt.record, :shared_by(doubt.sharer))
    :undecided => @queues[level + 1].doubts.push(doubt)
  }
}

// While this core follows the forecasts for one batch of doubts, the others make the next batch's.
fn Tracer.settle_by_forecasts(edit self, setting: Setting, level: Level) {
  (sources, roots) = (setting.holds.sources, setting.roots)
  max_steps = u8(step_limit(level))

  // Each batch costs a copy of a set, so a larger graph has larger batches.
  batch_size = max(setting.pace.batch_steps, @out_of_reach.key().size).ceil_div(max_steps)
  var forecasts = Forecasts.of(
    copy @queues[level].waiting().first_items(batch_size),
    Scene { sources, roots, out_of_reach: @out_of_reach },
    max_steps,
  )

  while @steps_left > 0 {
    later = copy @queues[level].waiting()[forecasts.doubts.size..].first_items(batch_size)
    if later.size < batch_size { return @follow(setting, level, forecasts) }
    out_of_reach = copy @out_of_reach
    (_, next) = parallel.both_complete(
      () => @follow(setting, level, forecasts),
      () => Forecasts.of(later, Scene { sources, roots, out_of_reach }, max_steps),
    )

    forecasts = next
  }
}

// Settles the doubts that were forecast, which are the level's next, and any lower ones that come
// of them. It stops early only if the allowance is spent.
simd fn Tracer.follow(edit self, setting: Setting, level: Level, forecasts: Forecasts) {
  targets = setting.holds.targets
  for at, doubt in forecasts.doubts {
    if @steps_left <= 0 { return }
    if at + 2 * fetch_distance < forecasts.doubts.size {
      forecasts.prefetch(at + 2 * fetch_distance)
      targets.prefetch_start(forecasts.likely_loss(at + 2 * fetch_distance))
      targets.prefetch_ends(forecasts.likely_loss(at + fetch_distance))
    }

    Outcome { verdict, steps } = forecasts.outcome(at)
    if @out_of_reach.has(doubt.record) {
      @conclude(level, doubt, (:out_of_reach, 0))
    } else if forecasts.holds_true(at, @out_of_reach) {
      if verdict is :out_of_reach {
        @out_of_reach.add(doubt.record)
        for record in forecasts.visited(at)[1..] {
          if @out_of_reach.add(record) { @note_finding(record) }
        }
      }

      @conclude(level, doubt, (verdict, steps))
    } else {
      @conclude(level, doubt, @search(setting, doubt.record, step_limit(level)))
    }

    if @cascaded < @losses.size { @settle_below(setting, level) }
  }
}

// Looks for a root among the holders of `start`, their holders and so on, and returns
// the verdict and the number of links that it followed.
fn Tracer.search(edit self, setting: Setting, start: Id, max_steps: Int) -> (Verdict, Int) {
  if @out_of_reach.has(start) { return (:out_of_reach, 0) }

  // Counting a record as out of reach also shows that it's been visited. If the search runs out of
  // holders, all that it visited really are, and otherwise they're taken out again.
  @visited.clear()
  @visit(start)
  var next = 0, steps = 0
  while next < @visited.size {
    record = @visited[next]
    next += 1
    if setting.roots.has(record) { return (@abandon_search(:in_reach), steps) }
    holders = setting.holds.sources.of(record)
    steps += holders.size
    if steps > max_steps { return (@abandon_search(:undecided), max_steps) }
    for end in holders { @visit(id_of(end)) }
  }

  for at in 1..@visited.size { @note_finding(@visited[at]) }
  (:out_of_reach, steps)
}

inline fn Tracer.visit(edit self, record: Id) {
  if @out_of_reach.add(record) { @visited.push(record) }
}

fn Tracer.abandon_search(edit self, verdict: Verdict) -> Verdict {
  for record in @visited { @out_of_reach.remove(record) }
  verdict
}

// Settles every doubt, given all that a marking has just found to be out of reach.
fn Tracer.sweep(edit self, take unmarked: BitSet) {
  var fresh = copy unmarked
  fresh.remove_all(@out_of_reach)
  for record in fresh.iter() { @note_finding(Id(record)) }
  @out_of_reach = unmarked

  for level in 0..level_count {
    queue = replace(edit @queues[level], Queue {})
    for doubt in queue.waiting() {
      if @out_of_reach.has(doubt.record) { @lose(doubt.record, :shared_by(doubt.sharer)) }
    }
  }
}
