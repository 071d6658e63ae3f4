// What the curator asks for. The code, the claims and the tests all use these words for it:
//
//     named      given as a RECORD, to delete. Only this lets a permanent record go
//     picked     to delete because its name fits a pattern
//     requested  named or picked
//     to keep    given with --keep
//     kept       to keep, or saved by --keep-protected
//
// A plan's text differs: it says `(requested)` of the records that are named or to keep.
import bitset { BitSet }
import ./names { Id }

pub data Request {
  named: List<Id>,
  picked: List<Id> = [],
  patterns: List<Text> = [],  // those that picked them, which only the plan's text needs
  to_keep: BitSet = BitSet.new(),
  keep_protected: Bool = false,
  home: Id? = none,  // for the kept records that need one
}

pub fn Request.requested(self) -> List<Id> { @named + @picked }
