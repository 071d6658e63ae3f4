import ./graph_file
import ./model { Museum }

// The records hall, show, sign and loan have the ids 0 to 3.
fn obstacles_to(named: [Id], links: Str) -> List<Obstacle> {
  records = "permanent hall\nrecord show\nrecord sign\nrecord loan\nhall shares show\n"
  Plan(graph_file.parse(records + links), Request { named }).obstacles
}

const loan_protects_sign = Obstacle.protection(Link(3, :protects, 2))

test "a survivor's protection refuses the plan, however the record would go" {
  expect obstacles_to([2], "loan protects sign") == [loan_protects_sign]
  expect obstacles_to([1], "show {each("owns", "shares")} sign\nloan protects sign")
    == [loan_protects_sign]
}

test "a protector that goes too doesn't refuse the plan" {
  expect obstacles_to([1, 3], "show owns sign\nloan protects sign") == []
  expect obstacles_to([1], "show owns sign\nshow shares loan\nloan protects sign") == []
  expect obstacles_to([1], "show protects show") == []
}

test "a permanent record goes only if it's named" {
  expect obstacles_to([1], "show owns hall") == [:permanent(0)]
  expect obstacles_to([1, 0], "show owns hall") == []
  expect obstacles_to([1], "show shares hall") == []
}

fn plan_for(museum: Museum, keep_protected: Bool = false) -> Plan {
  Plan(graph_file.parse(museum.file()), Request {
    named: museum.named.map(record => Id(record)),
    to_keep: BitSet.of(museum.kept.map(record => Size(record))),
    keep_protected,
    home: museum.home.map(record => Id(record)),
  })
}

test "random plans are refused when the model says" {
  for seed in 0..2000 {
    museum = Museum.random(seed, 12)
    expect plan_for(museum).is_refused() == museum.is_refused()
  }
}

test "random plans that keep records are refused, or add links, as the model says" {
  set_time_limit(120s)
  for seed in 0..4000 {
    museum = Museum.random(seed, 12).keeping_some(seed)
    plan = plan_for(museum)
    expect plan.is_refused() == museum.is_refused()
    if plan.is_refused() { continue }
    expect plan.added.map(link => Int(link.target())) == museum.stranded()
  }
}

test "random plans keep the protected records that the model says" {
  set_time_limit(120s)
  for seed in 0..4000 {
    museum = Museum.random(seed, 16).well_protected(seed).keeping_some(seed)
    (plan, expected) = (plan_for(museum, keep_protected: true), museum.keeping_protected())
    expect plan.keeps.map(keep => Int(keep.record)) == Set.of(expected.kept).keys().sorted()
    expect plan.goes.list().map(id => Int(id)) == expected.losses().keys().sorted()
    expect plan.is_refused() == expected.is_refused()
    for Keep { record, protector } in plan.keeps {
      first = museum.ties.first_where(tie => {
        tie.verb == "protects" and tie.target == record and not plan.goes.has(tie.source)
      })

      expect protector.map(id => Int(id))
        == if museum.kept.has(record) { none } else { first?.source }
    }
  }
}
