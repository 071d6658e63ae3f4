// What a plan has to remove and keep, and when it's refused. These words are only for claims, so
// they're written to be obvious and share no code with the tracer or the audit. request.stet says
// what `named`, `requested`, `to_keep` and `kept` mean.
import bitset { BitSet }
import ./graph { Graph, Kind, Link }
import ./listings { NamedLine }
import ./names { Id }
import ./tracing { Loss }

pub spec fn has_link(graph: Graph, source: Id, kind: Kind, target: Id) -> Bool {
  any link in graph.links() {
    link.source() == source and link.kind() == kind and link.target() == target
  }
}

pub spec data Route { records: List<Id> }

// While the losses are worked out, a kept record counts as in reach, as a permanent one does.
pub spec fn is_root(graph: Graph, kept: BitSet, record: Int) -> Bool {
  graph.permanent.has(record) or kept.has(record)
}

// The route starts at a root, and each record on it owns or shares the next.
pub spec fn Route.leads_to(self, graph: Graph, kept: BitSet, record: Id) -> Bool {
  @records.size > 0
    and is_root(graph, kept, @records[0])
    and @records[@records.size - 1] == record
    and every step in 1..@records.size { holds(graph, @records[step - 1], @records[step]) }
}

pub spec fn holds(graph: Graph, source: Id, target: Id) -> Bool {
  has_link(graph, source, :owns, target) or has_link(graph, source, :shares, target)
}

// The record is one of the first `count` losses.
pub spec fn is_among(losses: [Loss], count: Int, record: Int) -> Bool {
  any at, loss in losses { at < count and loss.record == record }
}

// The losses are just the records that go, and none comes twice.
pub spec fn lists(losses: [Loss], goes: BitSet) -> Bool {
  (every id: Int { goes.has(id) == is_among(losses, losses.size, id) })
    and every at, loss in losses { not is_among(losses, at, loss.record) }
}

// Each reason is true, given only the losses above it. So no loss can be its own excuse, and
// following the reasons upward ends at a record that was requested.
pub spec fn has_true_reasons(graph: Graph, requested: [Id], kept: BitSet, losses: [Loss]) -> Bool {
  every at, loss in losses {
    match loss.reason {
      :requested => requested.has(loss.record)
      :owned_by(owner) => is_among(losses, at, owner)
        and has_link(graph, owner, :owns, loss.record)
        and not kept.has(loss.record)
      :shared_by(sharer) => is_among(losses, at, sharer)
        and has_link(graph, sharer, :shares, loss.record)
        and is_cut_off(graph, kept, losses, at, loss.record)
    }
  }
}

// Every route to the record passes through one of the first `count` losses.
pub spec fn is_cut_off(graph: Graph, kept: BitSet, losses: [Loss], count: Int, record: Id) -> Bool {
  every route: Route {
    if route.leads_to(graph, kept, record) {
      any id in route.records { is_among(losses, count, id) }
    }
  }
}

// What's requested goes. So does all that's owned by a record that goes and isn't kept, and all
// that's shared by one and isn't in reach.
pub spec fn leaves_nothing_behind(
  graph: Graph,
  requested: [Id],
  kept: BitSet,
  goes: BitSet,
) -> Bool {
  (every id in requested { goes.has(id) }) and every link in graph.links() {
    if goes.has(link.source()) and not goes.has(link.target()) {
      match link.kind() {
        :owns => kept.has(link.target())
        :shares => is_in_reach(graph, kept, goes, link.target())
        :protects | :mentions => true
      }
    }
  }
}

// A route leads to the record, and all of it stays.
pub spec fn is_in_reach(graph: Graph, kept: BitSet, goes: BitSet, record: Id) -> Bool {
  any route: Route { route.leads_to(graph, kept, record) and route.avoids(goes) }
}

// The old links that remain leave the record in reach of the permanent records alone.
pub spec fn stays_in_reach(graph: Graph, goes: BitSet, record: Id) -> Bool {
  is_in_reach(graph, BitSet.new(), goes, record)
}

pub spec fn Route.avoids(self, goes: BitSet) -> Bool {
  every id in @records { not goes.has(id) }
}

// These are the fewest records whose going leaves nothing behind, so there's only one such set.
pub spec fn is_just_what_goes(graph: Graph, requested: [Id], kept: BitSet, goes: BitSet) -> Bool {
  leaves_nothing_behind(graph, requested, kept, goes) and every other: BitSet {
    if leaves_nothing_behind(graph, requested, kept, other) { other.has_all(goes) }
  }
}

// A shared record stays while any reachable sharer remains, unless it or its owner is deleted.
pub spec fn keeps_shared(graph: Graph, requested: [Id], kept: BitSet, goes: BitSet) -> Bool {
  every link in graph.links() {
    if link.kind() is :shares and is_in_reach(graph, kept, goes, link.source()) {
      not goes.has(link.target())
        or requested.has(link.target())
        or loses_an_owner(graph, goes, link.target())
    }
  }
}

spec fn loses_an_owner(graph: Graph, goes: BitSet, record: Id) -> Bool {
  any link in graph.links() {
    link.kind() is :owns and link.target() == record and goes.has(link.source())
  }
}

// Each record that was in reach either goes or is still in reach.
pub spec fn strands_nothing(graph: Graph, kept: BitSet, goes: BitSet) -> Bool {
  every record: Id {
    every route: Route {
      if route.leads_to(graph, kept, record) {
        goes.has(record) or is_in_reach(graph, kept, goes, record)
      }
    }
  }
}

// Each owning or sharing link from a record that stays to one that goes is on the list.
pub spec fn lists_each_cut_hold(graph: Graph, goes: BitSet, listed: [Link]) -> Bool {
  every link in graph.links() {
    if link.kind() is :owns | :shares and not goes.has(link.source()) and goes.has(link.target()) {
      listed.has(link)
    }
  }
}

pub spec fn takes_nothing_kept(kept: BitSet, goes: BitSet) -> Bool {
  every id: Int { not (kept.has(id) and goes.has(id)) }
}

// What `--keep-protected` keeps: the records to keep, and as few others as will do.
pub spec fn keeps_fewest_protected(
  graph: Graph,
  requested: [Id],
  to_keep: BitSet,
  kept: BitSet,
  goes: BitSet,
) -> Bool {
  any would_go: BitSet {
    is_just_what_goes(graph, requested, to_keep, would_go)
      and keeps_enough(graph, requested, to_keep, would_go, kept, goes)
      and keeps_no_more(graph, requested, to_keep, would_go, kept)
  }
}

// The records to keep are kept. So is each unrequested one that would go without the option, and
// that a survivor protects.
pub spec fn keeps_enough(
  graph: Graph,
  requested: [Id],
  to_keep: BitSet,
  would_go: BitSet,
  kept: BitSet,
  goes: BitSet,
) -> Bool {
  kept.has_all(to_keep) and every link in graph.links() {
    if link.kind() is :protects and not goes.has(link.source()) and would_go.has(link.target()) {
      kept.has(link.target()) or requested.has(link.target())
    }
  }
}

// Any way of keeping enough keeps all of these.
pub spec fn keeps_no_more(
  graph: Graph,
  requested: [Id],
  to_keep: BitSet,
  would_go: BitSet,
  kept: BitSet,
) -> Bool {
  every other: BitSet {
    every other_goes: BitSet {
      if is_just_what_goes(graph, requested, other, other_goes)
          and keeps_enough(graph, requested, to_keep, would_go, other, other_goes) {
        other.has_all(kept)
      }
    }
  }
}

// If a survivor protects a record that goes, it's one that was requested.
pub spec fn only_requests_are_protected(graph: Graph, requested: [Id], goes: BitSet) -> Bool {
  every link in graph.links() {
    if link.kind() is :protects and not goes.has(link.source()) and goes.has(link.target()) {
      requested.has(link.target())
    }
  }
}

// A plan is refused unless this holds.
pub spec fn is_allowed(graph: Graph, named: [Id], kept: BitSet, home: Id?, goes: BitSet) -> Bool {
  keeps_protected(graph, goes)
    and keeps_permanent(graph, named, goes)
    and can_be_housed(graph, kept, home, goes)
}

// Whatever a surviving record protects survives too.
pub spec fn keeps_protected(graph: Graph, goes: BitSet) -> Bool {
  every link in graph.links() {
    if link.kind() is :protects and not goes.has(link.source()) { not goes.has(link.target()) }
  }
}

// A permanent record only goes if it was named.
pub spec fn keeps_permanent(graph: Graph, named: [Id], goes: BitSet) -> Bool {
  every id: Id {
    if graph.permanent.has(id) and goes.has(id) { named.has(id) }
  }
}

// Each line of a saved plan that names a permanent record says that it's permanent.
pub spec fn hides_nothing_permanent(graph: Graph, lines: [NamedLine]) -> Bool {
  every line in lines { line.says_permanent or not graph.permanent.has(line.record) }
}

pub spec fn needs_a_link(graph: Graph, kept: BitSet, goes: BitSet, record: Id) -> Bool {
  kept.has(record) and not stays_in_reach(graph, goes, record)
}

// There's a home that stays in reach, or no kept record needs one.
pub spec fn can_be_housed(graph: Graph, kept: BitSet, home: Id?, goes: BitSet) -> Bool {
  (home is some(id) and stays_in_reach(graph, goes, id))
    or every record: Id { not needs_a_link(graph, kept, goes, record) }
}

// The home shares each record that needs a link, once, and there are no other links.
pub spec fn are_the_new_links(
  graph: Graph,
  kept: BitSet,
  home: Id?,
  goes: BitSet,
  links: [Link],
) -> Bool {
  (every link in links { link.source() == home and link.kind() is :shares })
    and (every record: Id {
      needs_a_link(graph, kept, goes, record) == is_linked(links, links.size, record)
    })
    and every at, link in links { not is_linked(links, at, link.target()) }
}

// The list has just these links, each once, in any order.
pub spec fn has_each_once(listed: [Link], links: [Link]) -> Bool {
  (every link: Link { listed.has(link) == links.has(link) })
    and every at, link in listed { not listed[..at].has(link) }
}

// One of the first `count` links leads to the record.
pub spec fn is_linked(links: [Link], count: Int, record: Int) -> Bool {
  any at, link in links { at < count and link.target() == record }
}

// Once the losses are gone and these links are added, each kept record is there and in reach.
pub spec fn loses_nothing_kept(graph: Graph, kept: BitSet, goes: BitSet, added: [Link]) -> Bool {
  every record: Id {
    if kept.has(record) {
      not goes.has(record)
        and (stays_in_reach(graph, goes, record) or any link in added {
          link.target() == record
            and link.kind() is :shares
            and stays_in_reach(graph, goes, link.source())
        })
    }
  }
}

pub spec fn fits(pattern: [u8], name: [u8]) -> Bool { rest_fits(pattern, 0, name, 0) }

// What's left of the pattern fits what's left of the name. A star either ends its run or takes
// another byte that isn't a slash, and any other byte stands for itself.
pub spec fn rest_fits(pattern: [u8], in_pattern: Int, name: [u8], in_name: Int) -> Bool {
  decreases pattern.size - in_pattern + name.size - in_name

  if not (0 <= in_pattern <= pattern.size and 0 <= in_name <= name.size) { return false }
  if in_pattern == pattern.size { return in_name == name.size }
  if pattern[in_pattern] == '*' {
    rest_fits(pattern, in_pattern + 1, name, in_name)
      or (in_name < name.size
        and name[in_name] != '/'
        and rest_fits(pattern, in_pattern, name, in_name + 1))
  } else {
    in_name < name.size
      and name[in_name] == pattern[in_pattern]
      and rest_fits(pattern, in_pattern + 1, name, in_name + 1)
  }
}
