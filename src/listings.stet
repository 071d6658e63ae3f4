// What a saved plan says. saved_plan.stet reads it from the plan's text.
import bitset { BitSet }
import ./graph { Link }
import ./names { Id }

pub data Listing {
  removed: BitSet,
  named_lines: List<NamedLine> = [],
  picked: List<Id> = [],  // the removed records that fitted a pattern when the plan was made
  kept: BitSet = BitSet.new(),
  unlinked: List<Link> = [],  // just those that own or share, between records of today's graph
  added: List<Link> = [],     // in the plan's order
}

// A line that ends with `(requested)` or `(requested, permanent)`, and removes its record.
pub data NamedLine { record: Id, says_permanent: Bool }

pub fn Listing.named(self) -> List<Id> {
  // The check and its claims both call this, and it decides which permanent records may go.
  claim every id: Id {
    result.has(id) == any line in @named_lines { line.record == id }
  }

  @named_lines.map(line => line.record)
}

pub spec fn Listing.requested(self) -> [Id] { @named() + @picked }

pub fn Listing.home(self) -> Id? { @added.first()?.source() }

pub fn Listing.changes_nothing(self) -> Bool { @removed.is_empty() and @added.is_empty() }
