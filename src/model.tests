// A slow and obvious version of the rules, and random museums to try it on. It works on numbers
// and lists of its own, and calls nothing of the program's.
import random

pub data Tie { source: Int, verb: Text, target: Int }

// Record n is called rn, and is declared in that order, so that n is its id too.
pub data Museum {
  is_permanent: List<Bool>,
  ties: List<Tie>,
  named: List<Int>,
  kept: List<Int> = [],
  home: Int? = none,
}

// Sparse museums have long chains of losses, and dense ones have cycles and many sharers.
pub fn Museum.random(seed: Int, max_records: Int) -> Museum {
  var rng = random.new(seed)
  size = 1 + rng.below(max_records)
  verbs = ["owns", "owns", "shares", "shares", "shares", "shares", "mentions", "protects"]
  verb_count = verbs.size - rng.below(2)
  Museum {
    is_permanent: List.filled_by(size, record => record == 0 or rng.below(12) == 0),
    ties: List.filled_by(rng.below(4 * size), _ => {
      Tie { source: rng.below(size), verb: verbs[rng.below(verb_count)], target: rng.below(size) }
    }),
    named: List.filled_by(1 + rng.below(2), _ => rng.below(size)),
  }
}

// The same museum, with a few of its other records kept, and most often a home for them.
pub fn Museum.keeping_some(self, seed: Int) -> Museum {
  var rng = random.new(seed + 2)
  size = @is_permanent.size
  kept = List.filled_by(rng.below(3 + size / 8), _ => rng.below(size))
  home = [none, 0, 0, rng.below(size)][rng.below(4)]
  Museum { ..self, kept: kept.filter(record => not @named.has(record)), home }
}

// The museum's graph file, without the given records or any link to or from them.
pub fn Museum.file(self, without: Set<Int> = Set()) -> Text {
  var text = ""
  for record, is_permanent in @is_permanent {
    if without.has(record) { continue }
    text.add("{if is_permanent { "permanent" } else { "record" }} r{record}\n")
  }

  for tie in @ties {
    if without.has(tie.source) or without.has(tie.target) { continue }
    text.add("r{tie.source} {tie.verb} r{tie.target}\n")
  }

  text
}

// Kept records count as in reach.
pub fn Museum.reachable(self, gone: Set<Int>) -> Set<Int> {
  var reached = Set<Int>()
  for record, is_permanent in @is_permanent {
    if (is_permanent or @kept.has(record)) and not gone.has(record) { reached.add(record) }
  }

  loop {
    size_before = reached.size
    for tie in @ties {
      if tie.verb != "owns" and tie.verb != "shares" { continue }
      if reached.has(tie.source) and not gone.has(tie.target) { reached.add(tie.target) }
    }

    if reached.size == size_before { return reached }
  }
}

pub fn Museum.losses(self) -> Set<Int> {
  var gone = Set.of(@named)
  loop {
    size_before = gone.size
    reached = @reachable(gone)
    for tie in @ties {
      if not gone.has(tie.source) or @kept.has(tie.target) { continue }
      if tie.verb == "owns" { gone.add(tie.target) }
      if tie.verb == "shares" and not reached.has(tie.target) { gone.add(tie.target) }
    }

    if gone.size == size_before { return gone }
  }
}

// The same museum, with what `--keep-protected` adds to the kept records, found one at a time.
pub fn Museum.keeping_protected(self) -> Museum {
  var museum = copy self
  at_risk = @losses().difference(Set.of(@named))
  loop {
    gone = museum.losses()
    protection = @ties.first_where(tie => {
      tie.verb == "protects"
        and not gone.has(tie.source)
        and at_risk.has(tie.target)
        and not museum.kept.has(tie.target)
    }) else return museum

    museum.kept.push(protection.target)
  }
}

// The same museum, with more protections, so that they form chains and rings.
pub fn Museum.well_protected(self, seed: Int) -> Museum {
  var rng = random.new(seed + 3)
  size = @is_permanent.size
  protections = List.filled_by(rng.below(size + 1), _ => {
    Tie { source: rng.below(size), verb: "protects", target: rng.below(size) }
  })

  Museum { ..self, ties: @ties + protections }
}

// The records that the old links leave in reach of the permanent ones.
fn Museum.still_reachable(self) -> Set<Int> { Museum { ..self, kept: [] }.reachable(@losses()) }

// The kept records that need a link, in order.
pub fn Museum.stranded(self) -> List<Int> {
  reached = @still_reachable()
  Set.of(@kept).difference(reached).keys().sorted()
}

pub fn Museum.is_refused(self) -> Bool {
  gone = @losses()
  @ties.any(tie => tie.verb == "protects" and gone.has(tie.target) and not gone.has(tie.source))
    or gone.any(record => @is_permanent[record] and not @named.has(record))
    or not (@stranded().is_empty() or (@home is some(home) and @still_reachable().has(home)))
}
