// These tests apply a plan to a graph that has changed since it was approved. They only go by the
// text of the plan and of the graph, as the person who approved it would.
import random
import ./model { Museum, Tie }
import ./plain { Options }

data Approval { plan: Text, planned: Museum, today: Museum }

fn Approval.random(seed: Int) -> Approval {
  planned = Museum.random(seed, 8).keeping_some(seed)
  plan = plain.plan(planned.file(), planned.requested.map(record => "r{record}"), Options {
    keep: planned.kept.map(record => "r{record}"),
    under: planned.home.map(record => "r{record}"),
  })

  var today = copy planned, rng = random.new(seed + 4)
  size = today.is_permanent.size
  for _ in 0..=rng.below(3) {
    verb = ["owns", "shares", "mentions"][rng.below(3)]
    at = rng.below(today.ties.size + 1)
    match rng.below(6) {
      0 if at < today.ties.size => today.ties.remove(at)
      1 if at < today.ties.size => today.ties.push(today.ties[at])
      2 if at < today.ties.size => today.ties[at].verb = verb
      else => today.ties.push(Tie { source: rng.below(size), verb, target: rng.below(size) })
    }
  }

  rng.shuffle(edit today.ties)
  Approval { plan, planned, today }
}

// Returns the lines of the graph that's saved, or none if the plan is turned down.
fn Approval.lines_left(self) -> List<Text>? {
  saved = after_plan(:memory(copy @today.file().bytes), :memory(copy @plan.bytes)) catch e {
    expect e is removal.Stale(_) | saved_plan.BadPlan(:was_refused)
    return none
  }

  saved.utf8_lossy().lines().map(line => copy line)
}

fn Approval.has_same_outcome(self) -> Bool {
  not @planned.is_refused()
    and not @today.is_refused()
    and @today.losses() == @planned.losses()
    and @today.stranded() == @planned.stranded()
}

test "a survivor loses no owning or sharing link unseen, and no other link stops a plan" {
  set_time_limit(120s)
  var cut = 0, stopped = 0
  for seed in 0..3000 {
    approval = Approval.random(seed)
    gone = approval.today.losses()
    holds =
      approval.today.ties.filter(tie => tie.verb is "owns" | "shares" and not gone.has(tie.source))

    if approval.lines_left() is some(left) {
      for tie in holds.filter(tie => not left.has(line_of(tie))) {
        expect approval.plan.lines().has("unlink {line_of(tie)}")
        cut += 1
      }
    } else if approval.has_same_outcome() {
      expect holds.any(tie => {
        gone.has(tie.target) and not approval.plan.lines().has("unlink {line_of(tie)}")
      })

      stopped += 1
    }
  }

  expect cut > 100 and stopped > 100
}

fn line_of(tie: Tie) -> Text { "r{tie.source} {tie.verb} r{tie.target}" }
