import ./graph_file
import ./groups { Groups }
import ./tracing { Reason }

// The names are all one size, so their ids are in this order.
const root: Id = 0
const show: Id = 1
const sign: Id = 2
const tape: Id = 3
const case: Id = 4
const vase: Id = 5
const lost: Id = 6

const records = """
  permanent root
  record show
  record sign
  record tape
  record case
  record vase
  record lost
  root shares show

  """

// Audits the losses that are said to follow from deleting `show`.
fn accepts(links: Str, later: [(Id, Reason)], findings: [(Id, u32)] = [], kept: [Id] = []) -> Bool {
  graph = graph_file.parse(records + links)
  losses = [Loss { record: show, reason: :requested }]
    + later.map(((record, reason)) => Loss { record, reason })
  goes = set_of(losses.map(loss => loss.record), graph.record_count())
  are_true(graph, [show], set_of(kept, graph.record_count()), Trace {
    losses,
    goes,
    findings: findings.map(((record, loss_count)) => Finding { record, loss_count }),
    sources: Groups.empty(),
  })
}

test "true reasons are accepted" {
  expect accepts("show owns sign\nsign shares tape", [
    (sign, :owned_by(show)),
    (tape, :shared_by(sign)),
  ])
  expect accepts("show shares tape\nlost shares tape", [(tape, :shared_by(show))], [(lost, 1)])
}

test "a record can't go if nothing that goes owns or shares it" {
  reason =
    each(Reason.requested, :owned_by(show), :shared_by(show), :owned_by(root), :owned_by(lost))
  expect not accepts(each("", "show mentions lost", "show protects lost", "lost owns lost"), [
    (lost, reason),
  ])
}

test "a reason has to name the right link, and a loss that's above it" {
  expect not accepts("show owns sign", [(sign, :shared_by(show))])
  expect not accepts("show shares sign", [(sign, :owned_by(show))])
  links = "show owns sign\nsign owns tape"
  expect not accepts(links, [(sign, :owned_by(show)), (tape, :owned_by(show))])
  expect not accepts(links, [(tape, :owned_by(sign)), (sign, :owned_by(show))])
  expect not accepts(links, [(sign, :owned_by(show)), (sign, :owned_by(show))])
}

test "a record that's in reach isn't lost as a shared one, whatever is said to be out of reach" {
  findings = each(List<(Id, u32)>(), [(case, 1)], [(case, 0), (root, 0)])
  links = "show shares vase\nroot owns case\ncase shares vase"
  expect not accepts(links, [(vase, :shared_by(show))], findings)
  expect not accepts("show shares root", [(root, :shared_by(show))])
}

test "a loss can't be excused by the losses that it leads to" {
  // The vase is only out of reach if the case goes, and that only goes if the vase does.
  links = "show shares vase\nroot shares case\ncase shares vase\nvase owns case"
  findings = each(List<(Id, u32)>(), [(vase, 1)], [(vase, 3)], [(case, 1)])
  expect not accepts(links, [(vase, :shared_by(show)), (case, :owned_by(vase))], findings)
}

test "a record that a kept one holds isn't lost as a shared one" {
  links = "show shares tape\nlost shares tape"
  findings = each(List<(Id, u32)>(), [(lost, 1)])
  expect not accepts(links, [(tape, :shared_by(show))], findings, kept: [lost])
}
