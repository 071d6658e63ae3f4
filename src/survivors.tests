import ./graph { Kind }
import ./graph_file
import ./id_sets { set_of }

// The names are all one size, so their ids are in this order.
const root: Id = 0
const show: Id = 1
const case: Id = 2
const vase: Id = 3

// Audits the claim that deleting `show` takes nothing with it, or only these.
fn accepts(links: Str, routes: [(Id, Kind, Id)] = [], others: [Id] = []) -> Bool {
  graph = graph_file.parse("permanent root\nrecord show\nrecord case\nrecord vase\n{links}")
  goes = set_of([show] + others, graph.record_count())
  may_stay(
    graph,
    [show],
    BitSet.new(),
    goes,
    _ => routes.map(((source, kind, target)) => Link(source, kind, target)),
  )
}

const in_a_case = "show shares vase\nroot owns case\ncase shares vase"

test "a shared record may stay if there's a route to it" {
  expect accepts(in_a_case, [(root, :owns, case), (case, :shares, vase)])
  expect accepts("show shares root\nshow mentions vase\nshow protects case")
}

test "a requested or owned record can't stay, even in reach" {
  expect not may_stay(
    graph_file.parse("permanent root"),
    [root],
    BitSet.new(),
    set_of([], 1),
    _ => [],
  )
  expect not accepts("show owns vase\nroot shares vase", [(root, :shares, vase)])
}

test "a shared record that's out of reach can't stay, whatever route is offered" {
  expect not accepts("show shares vase")
  expect not accepts("show shares vase", [(root, :shares, vase)])

  kind = each(Kind.protects, :mentions)
  expect not accepts("show shares vase\nroot {kind.name} vase", [(root, each(kind, :shares), vase)])

  ring = "show shares vase\nvase shares case\ncase shares vase"
  expect not accepts(ring, [(vase, :shares, case), (case, :shares, vase)])
}

test "a route can't start at a record that goes, or pass through one" {
  expect not accepts(in_a_case, [(root, :owns, case), (case, :shares, vase)], [each(root, case)])
}
