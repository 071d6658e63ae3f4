import ./graph_file

// Audits an answer to deleting `show`. Each letter stands for one record, in order: g if it goes,
// r if it stays and is marked as in reach, and - if neither.
fn accepts(answer: Str) -> Bool {
  graph = graph_file.parse("""
    permanent hall
    record show
    record label
    record other
    record photo
    hall shares show
    hall shares other
    hall shares label
    show owns label
    show shares photo
    other shares photo
    """)
  records = List.filled_by(answer.size, id => Id(id))
  goes = set_of(records.filter(id => answer[id] == 'g'), records.size)
  out_of_reach = set_of(records.filter(id => answer[id] != 'r'), records.size)
  passes(graph, [1], goes, out_of_reach, entering(graph, goes, out_of_reach))
}

test "the audit accepts the right answer" { expect accepts("rggrr") }

test "the audit rejects an answer that keeps a requested or owned record" {
  expect not accepts(each("rrrrr", "rgrrr"))
}

test "the audit rejects the loss of a shared record, even if the marking hides its sharer" {
  expect not accepts(each("rggrg", "rgg-g", "-gg-g"))
}
