// Works out what goes with the requested records.
//
// A record goes if it's requested, if an owner of it goes, or if a sharer of it goes and it's out
// of reach. It's in reach if owning and sharing links lead to it from a permanent record, through
// records that stay. Each loss can put more records out of reach, so the two steps alternate.
import ./graph { Graph }
import ./holds { Holds }
import ./names { Id }

// The record in a reason is always an earlier loss.
pub type Reason = requested | owned_by(Id) | shared_by(Id)

pub data Loss { record: Id, reason: Reason }

pub data Trace {
  losses: List<Loss>,
  goes: List<Bool>,  // by id
}

pub fn trace_losses(graph: Graph, requested: [Id]) -> Trace {
  holds = Holds.of(graph)
  var tracer = Tracer { goes: List.filled(graph.record_count(), false) }
  for record in requested { tracer.lose(record, :requested) }

  loop {
    tracer.cascade(holds)
    in_reach = mark(graph, holds, tracer.goes)
    tracer.sweep(in_reach)
    if tracer.is_settled() {
      return Trace { losses: take tracer.losses, goes: take tracer.goes }
    }
  }
}

// A record that has lost this sharer, and goes too if it turns out to be out of reach.
data Doubt { record: Id, sharer: Id }

type Tracer {
  goes: List<Bool>,
  losses: List<Loss> = [],
  cascaded: Size = 0,  // how many of the losses have had their links followed
  doubts: List<Doubt> = [],
}

fn Tracer.is_settled(self) -> Bool { @cascaded == @losses.size }

fn Tracer.lose(edit self, record: Id, reason: Reason) {
  if @goes[record] { return }
  @goes[record] = true
  @losses.push(Loss { record, reason })
}

// Loses all that the new losses own, and doubts all that they share.
fn Tracer.cascade(edit self, holds: Holds) {
  while not @is_settled() {
    lost = @losses[@cascaded].record
    @cascaded += 1
    for record in holds.owned_by(lost) { @lose(record, :owned_by(lost)) }
    for record in holds.shared_by(lost) { @doubts.push(Doubt { record, sharer: lost }) }
  }
}

// Settles every doubt. One that's in reach can be forgotten: if that changes, it's because a record
// on its route goes, which starts a new chain of doubts that leads to it.
fn Tracer.sweep(edit self, in_reach: [Bool]) {
  for doubt in @doubts.take() {
    if not in_reach[doubt.record] { @lose(doubt.record, :shared_by(doubt.sharer)) }
  }
}

// Returns which records are in reach of the permanent collection.
fn mark(graph: Graph, holds: Holds, goes: [Bool]) -> List<Bool> {
  var in_reach = List.filled_by(goes.size, id => graph.is_permanent[id] and not goes[id])
  var queue = List<Id>(), next = 0
  for id, is_root in in_reach {
    if is_root { queue.push(Id(id)) }
  }

  while next < queue.size {
    for record in holds.held_by(queue[next]) {
      if in_reach[record] or goes[record] { continue }
      in_reach[record] = true
      queue.push(record)
    }

    next += 1
  }

  in_reach
}
