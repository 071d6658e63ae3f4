// These tests apply a plan to a graph that has changed since it was approved. They only go by the
// text of the plan and of the graph, as the person who approved it would.
import random
import ./model { Museum, Tie }
import ./plain { Options }
import ./quick_apply { graph_after_apply }

data Approval { plan: Text, planned: Museum, today: Museum }

fn Approval.random(seed: Int, change: fn(edit Museum, edit random.Rng)) -> Approval {
  planned = Museum.random(seed, 8).keeping_some(seed)
  plan = plain.plan(planned.file(), planned.requested.map(record => "r{record}"), Options {
    keep: planned.kept.map(record => "r{record}"),
    under: planned.home.map(record => "r{record}"),
  })

  var today = copy planned, rng = random.new(seed + 4)
  for _ in 0..=rng.below(3) { change(edit today, edit rng) }
  rng.shuffle(edit today.ties)
  Approval { plan, planned, today }
}

fn change_a_link(edit museum: Museum, edit rng: random.Rng) {
  size = museum.is_permanent.size
  verb = ["owns", "shares", "mentions"][rng.below(3)]
  at = rng.below(museum.ties.size + 1)
  match rng.below(6) {
    0 if at < museum.ties.size => museum.ties.remove(at)
    1 if at < museum.ties.size => museum.ties.push(museum.ties[at])
    2 if at < museum.ties.size => museum.ties[at].verb = verb
    else => museum.ties.push(Tie { source: rng.below(size), verb, target: rng.below(size) })
  }
}

fn change_a_record(edit museum: Museum, edit rng: random.Rng) {
  record = rng.below(museum.is_permanent.size)
  museum.is_permanent[record] = not museum.is_permanent[record]
}

// Returns the lines of the graph that's saved, or none if the plan is turned down.
fn Approval.lines_left(self) -> List<Text>? {
  saved = graph_after_apply(@today.file(), @plan) catch e {
    expect e is removal.Stale(_) | saved_plan.BadPlan(:was_refused)
    return none
  }

  saved.utf8_lossy().lines().map(line => copy line)
}

fn Approval.has_same_outcome(self) -> Bool {
  not @planned.is_refused()
    and not @today.is_refused()
    and @today.losses() == @planned.losses()
    and @today.stranded() == @planned.stranded()
}

test "a survivor loses no owning or sharing link unseen, and no other link stops a plan" {
  set_time_limit(120s)
  var cut = 0, stopped = 0
  for seed in 0..3000 {
    approval = Approval.random(seed, change_a_link)
    gone = approval.today.losses()
    holds =
      approval.today.ties.filter(tie => tie.verb is "owns" | "shares" and not gone.has(tie.source))

    if approval.lines_left() is some(left) {
      for tie in holds.filter(tie => not left.has(line_of(tie))) {
        expect approval.plan.lines().has("unlink {line_of(tie)}")
        cut += 1
      }
    } else if approval.has_same_outcome() {
      expect holds.any(tie => {
        gone.has(tie.target) and not approval.plan.lines().has("unlink {line_of(tie)}")
      })

      stopped += 1
    }
  }

  expect cut > 100 and stopped > 100
}

fn line_of(tie: Tie) -> Text { "r{tie.source} {tie.verb} r{tie.target}" }

test "no permanent record goes unseen, and no other change of permanence stops a plan" {
  set_time_limit(120s)
  var removed = 0, stopped = 0
  for seed in 0..3000 {
    approval = Approval.random(seed, change_a_record)
    Approval { plan, planned, today } = approval
    if approval.lines_left() is some(left) {
      for record, is_permanent in today.is_permanent {
        if not is_permanent or left.has("permanent r{record}") { continue }
        expect plan.lines().has("remove r{record} (requested, permanent)")
        removed += 1
      }
    } else if approval.has_same_outcome() {
      expect today.requested.any(id => today.is_permanent[id] and not planned.is_permanent[id])
      stopped += 1
    }
  }

  expect removed > 100 and stopped > 100
}
