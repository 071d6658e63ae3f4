import ./graph_file
import ./groups { Groups }
import ./id_sets { set_of }
import ./tracing { Finding, Loss, Reason }

const best_reasons: List<Reason> = [
  :requested,
  :requested,
  :owned_by(1),
  :shared_by(1),
  :shared_by(1),
]

// Audits an answer to deleting `show`. Each letter stands for one record, in order: g if it goes,
// r if it stays, and - if it stays and is said to be out of reach.
fn accepts(answer: Str, kept: [Id] = []) -> Bool {
  graph = graph_file.parse("""
    permanent hall
    record show
    record label
    record other
    record photo
    hall shares show
    hall shares other
    hall shares label
    show owns label
    show shares photo
    other shares photo
    """)
  records = List.filled_by(answer.size, id => Id(id))
  gone = records.filter(id => answer[id] == 'g')
  passes(graph, [1], set_of(kept, records.size), Trace {
    losses: gone.map(record => Loss { record, reason: best_reasons[record] }),
    goes: set_of(gone, records.size),
    findings: records
      .filter(id => answer[id] == '-')
      .map(record => Finding { record, loss_count: 0 }),
    sources: Groups.all(graph, :backward),
  })
}

test "the audit accepts the right answer" { expect accepts("rggrr") }

test "the audit rejects an answer that keeps a requested or owned record" {
  expect not accepts(each("rrrrr", "rgrrr"))
}

test "the audit rejects the loss of a shared record, even if the marking hides its sharer" {
  expect not accepts(each("rggrg", "rgg-g", "-gg-g"))
}

test "the audit lets an owned record stay if it's kept, and then doesn't let it go" {
  expect accepts("rgrrr", kept: [2])
  expect not accepts("rggrr", kept: [2])
  expect not accepts("rgrrr", kept: [each(1, 4)])
}
