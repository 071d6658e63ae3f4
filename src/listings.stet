// What a saved plan says. saved_plan.stet reads it from the plan's text.
import bitset { BitSet }
import ./graph { Link }
import ./names { Id }

pub data Listing {
  removed: BitSet,
  named: List<Id> = [],              // those of the removed records that were named
  picked: List<Id> = [],             // and those that fitted a pattern when the plan was made
  shown_as_ordinary: List<Id> = [],  // the named ones whose lines don't say that they're permanent
  kept: BitSet = BitSet.new(),
  unlinked: List<Link> = [],  // just those that own or share, between records of today's graph
  added: List<Link> = [],     // in the plan's order
}

pub spec fn Listing.requested(self) -> [Id] { @named + @picked }

pub fn Listing.home(self) -> Id? { @added.first()?.source() }

pub fn Listing.changes_nothing(self) -> Bool { @removed.is_empty() and @added.is_empty() }
