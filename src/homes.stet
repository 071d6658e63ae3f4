// Gives each kept record that would be out of reach a link from its new home.
import bitset { BitSet }
import ./graph { Graph, Link }
import ./names { Id }
import ./reach
import ./rules { are_the_new_links, can_be_housed }

// Each is in the order in which the graph declares the kept records.
pub data Housing {
  links: List<Link> = [],
  homeless: List<Id> = [],  // those that need a link, if they can't get one
}

pub fn house(graph: Graph, kept: BitSet, home: Id?, goes: BitSet) -> Housing {
  claim result.homeless.is_empty() == can_be_housed(graph, kept, home, goes)
  claim if result.homeless.is_empty() { are_the_new_links(graph, kept, home, goes, result.links) }

  if kept.is_empty() { return Housing {} }
  var in_question = copy kept
  if home is some(id) { in_question.add(id) }
  reached = reach.among(in_question, graph, goes)

  var stranded = copy kept
  stranded.remove_all(reached)
  records = graph.in_order_of_declaration(stranded)
  if home is some(id) and reached.has(id) {
    Housing { links: records.map(record => Link(id, :shares, record)) }
  } else {
    Housing { homeless: records }
  }
}
