// The whole program, written plainly. The real one has to print and save the same bytes, so this
// has the same searches, which decide the order of the losses. It calls nothing of the program's.
pub data Link { source: Int, verb: Text, target: Int }
pub type Line = blank | record(Int) | link(Link)

// The records are numbered in the order in which their names first appear.
pub data Graph { ids: Map<Text, Int>, names: List<Text>, permanent: Set<Int>, lines: List<Line> }

pub data Complaint { exit_code: u8, message: Text }

const byte_order_mark = "\u{feff}"

fn bad_line(index: Int, problem: Str) -> Complaint {
  Complaint { exit_code: 2, message: "graph: line {index + 1}: {problem}" }
}

pub fn parse(contents: [u8]) -> Graph {
  for index, line in contents.split('\n').list() {
    if line.utf8() is none { fail bad_line(index, "it isn't UTF-8") }
  }

  var graph = Graph { ids: Map(), names: [], permanent: Set(), lines: [] }
  for index, line in contents.utf8_lossy().trim_prefix(byte_order_mark).split('\n').list() {
    graph.add_line(index, line)
  }

  var declared = Set<Int>()
  for index, line in graph.lines {
    :record(id) = line else continue
    if declared.has(id) {
      fail bad_line(index, "{graph.names[id]} is already declared")
    }

    declared.add(id)
  }

  for index, line in graph.lines {
    :link(link) = line else continue
    for id in [link.source, link.target] {
      if declared.has(id) { continue }
      fail bad_line(index, "{graph.names[id]} is never declared as a record")
    }
  }

  graph
}

fn Graph.add_line(edit self, index: Int, line: Str) {
  words = line.words().list()
  parsed: Line = match words[..words.find_where(word => word.starts_with("#")) else words.size] {
    [] => :blank
    [keyword, name] if keyword == "record" or keyword == "permanent" => {
      if name.starts_with(byte_order_mark) or name.chars.any(c => c.is_unsafe_to_print()) {
        fail bad_line(index, "a name can't contain control characters")
      }

      id = @id_of(name)
      if keyword == "permanent" { @permanent.add(id) }
      :record(id)
    }
    [source, verb, target] => {
      if verb is not "owns" | "shares" | "protects" | "mentions" {
        fail bad_line(index, "expected owns, shares, protects or mentions, but found {verb}")
      }

      :link(Link { source: @id_of(source), verb, target: @id_of(target) })
    }
    else => fail bad_line(
      index,
      "expected `record NAME`, `permanent NAME` or a link such as `NAME owns NAME`",
    )
  }

  var follows_gap = true, in_comment = false, follows_cr = false
  for byte in line.bytes {
    if follows_cr and byte is not ' ' | '\t' | '\r' {
      fail bad_line(index, "a comment goes on after a carriage return, but only LF ends a line")
    }

    if follows_gap and byte == '#' { in_comment = true }
    if in_comment and byte == '\r' { follows_cr = true }
    follows_gap = byte is ' ' | '\t' | '\r' | 0x0c
  }

  @lines.push(parsed)
}

fn Graph.id_of(edit self, name: Str) -> Int {
  if not @ids.has(name) {
    @ids[name] = @names.size
    @names.push(name)
  }

  @ids[name]
}

fn Graph.links(self) -> List<Link> {
  @lines.filter_map(line => if line is :link(link) { link } else { none })
}

type Verdict = in_reach | out_of_reach | undecided

type Tracer {
  graph: read Graph,
  kept: List<Int>,
  holds: List<Link>,
  may_be_in_reach: List<Bool>,
  doubts: List<Deque<Link>>,  // by level
  reasons: Map<Int, Text> = Map(),
  cascaded: Int = 0,
}

// Returns the losses in order, each with its reason.
pub fn trace(
  graph: Graph,
  requested: [Int],
  kept: [Int],
  search_allowance: Size? = none,
) -> Map<Int, Text> {
  var tracer = Tracer {
    graph,
    kept,
    holds: graph.links().filter(link => link.verb is "owns" | "shares"),
    may_be_in_reach: List.filled(graph.names.size, true),
    doubts: List.filled_by(16, _ => Deque<Link>()),
  }

  for record in requested { tracer.lose(record, "requested") }
  loop {
    tracer.cascade_and_search(search_allowance else (graph.names.size + tracer.holds.size) / 2)
    tracer.mark_and_sweep()
    if tracer.cascaded == tracer.reasons.size { return tracer.reasons }
  }
}

fn Tracer.lose(edit self, record: Int, reason: Str) {
  if not @reasons.has(record) { @reasons[record] = reason }
  @may_be_in_reach[record] = false
}

fn Tracer.lose_shared(edit self, doubt: Link) {
  @lose(doubt.target, "shared by {@graph.names[doubt.source]}, and out of reach")
}

fn Tracer.cascade_and_search(edit self, allowance: Int) {
  var steps_left = allowance
  loop {
    while @cascaded < @reasons.size {
      lost = @reasons.keys()[@cascaded]
      @cascaded += 1
      for link in @holds.filter(hold => hold.source == lost) {
        if link.verb == "owns" and not @kept.has(link.target) {
          @lose(link.target, "owned by {@graph.names[lost]}")
        }

        if link.verb == "shares" { @doubts[0].push_back(link) }
      }
    }

    if steps_left <= 0 { return }
    level = @doubts.find_where(waiting => not waiting.is_empty()) else return
    doubt = @doubts[level].pop_front() else panic("this level has a doubt")
    (verdict, steps) = @search(doubt.target, 4 << (2 * level))
    steps_left -= steps
    if verdict is :out_of_reach { @lose_shared(doubt) }
    if verdict is :undecided { @doubts[level + 1].push_back(doubt) }
  }
}

fn Tracer.search(edit self, start: Int, max_steps: Int) -> (Verdict, Int) {
  if not @may_be_in_reach[start] { return (:out_of_reach, 0) }
  var visited: List<Int> = [start], next = 0, steps = 0
  while next < visited.size {
    record = visited[next]
    next += 1
    if @graph.permanent.has(record) or @kept.has(record) { return (:in_reach, steps) }
    for link in @holds {
      if link.target != record { continue }
      if steps == max_steps { return (:undecided, steps) }
      steps += 1
      if @may_be_in_reach[link.source] { visited.push_unique(link.source) }
    }
  }

  for record in visited { @may_be_in_reach[record] = false }
  (:out_of_reach, steps)
}

pub fn Graph.reached_from(self, roots: [Int], goes: Map<Int, Text>) -> Set<Int> {
  holds = @links().filter(link => link.verb is "owns" | "shares")
  var reached = Set.of(roots.filter(record => not goes.has(record)))
  loop {
    size_before = reached.size
    for link in holds {
      if reached.has(link.source) and not goes.has(link.target) { reached.add(link.target) }
    }

    if reached.size == size_before { return reached }
  }
}

fn Tracer.mark_and_sweep(edit self) {
  reached = @graph.reached_from(@graph.permanent.keys() + @kept, @reasons)
  @may_be_in_reach = List.filled_by(@graph.names.size, record => reached.has(record))
  for level in 0..@doubts.size {
    while @doubts[level].pop_front() is some(doubt) {
      if not reached.has(doubt.target) { @lose_shared(doubt) }
    }
  }
}

fn obstacles(graph: Graph, named: [Int], goes: Map<Int, Text>) -> Text {
  var text = ""
  for link in graph.links() {
    if link.verb == "protects" and goes.has(link.target) and not goes.has(link.source) {
      text.add("refused: {graph.names[link.source]} stays, and protects ")
      text.add("{graph.names[link.target]}\n")
    }
  }

  for id, name in graph.names {
    if graph.permanent.has(id) and goes.has(id) and not named.has(id) {
      text.add("refused: {name} is permanent, and wasn't requested\n")
    }
  }

  text
}

fn Graph.declared(self) -> List<Int> {
  @lines.filter_map(line => if line is :record(id) { id } else { none })
}

// Returns the new links as the graph file spells them, and the refusals of those that can't be
// made.
fn new_links(graph: Graph, kept: [Int], home: Int?, goes: Map<Int, Text>) -> (List<Text>, Text) {
  reached = graph.reached_from(graph.permanent.keys(), goes)
  names =
    graph.declared().filter(id => kept.has(id) and not reached.has(id)).map(id => graph.names[id])
  if home is some(id) and reached.has(id) {
    return (names.map(name => "{graph.names[id]} shares {name}"), "")
  }

  ([], names.map(name => "refused: {name} is kept, but would be out of reach\n").join(""))
}

// Tries every run of characters for the first star.
pub fn fits(pattern: Str, name: Str) -> Bool {
  (literal, some(rest)) = pattern.cut('*') else return pattern == name
  var left = name.strip_prefix(literal) else return false
  while not fits(rest, left) {
    (next, size) = left.decode_char(0) else return false
    if next == '/' { return false }
    left = left[size..]
  }

  true
}

// Returns the picked records in order, each with the first pattern that fits it.
fn picks_of(graph: Graph, patterns: [Text], excepted: [Int]) -> Map<Int, Text> {
  for pattern in patterns {
    if graph.names.any(name => fits(pattern, name)) { continue }
    fail Complaint { exit_code: 2, message: "graph has no record that fits {pattern}" }
  }

  var picks = Map<Int, Text>()
  for id in graph.declared() {
    first = patterns.first_where(pattern => fits(pattern, graph.names[id])) else continue
    if not excepted.has(id) { picks[id] = first }
  }

  picks
}

pub data Options {
  patterns: List<Text> = [],
  keep: List<Text> = [],
  keep_protected: Bool = false,
  under: Text? = none,
}

fn Graph.find(self, name: Str) -> Int {
  @ids.get(name) else fail Complaint { exit_code: 2, message: "graph has no record {name}" }
}

fn check_none_kept(graph: Graph, requested: [Int], kept: [Int], prefix: Str) {
  id = requested.first_where(id => kept.has(id)) else return
  fail Complaint {
    exit_code: 2,
    message: "{prefix}{graph.names[id]} can't be both requested and kept",
  }
}

fn Graph.protector_of(self, id: Int, goes: Map<Int, Text>) -> Int? {
  @links()
    .first_where(
      link => link.verb == "protects" and link.target == id and not goes.has(link.source)
    )?.source
}

fn with_protected(graph: Graph, requested: [Int], to_keep: [Int]) -> List<Int> {
  at_risk = trace(graph, requested, to_keep).keys().filter(id => not requested.has(id))
  var kept = copy to_keep
  loop {
    goes = trace(graph, requested, kept)
    next = to_keep + at_risk.filter(id => graph.protector_of(id, goes) is not none)
    if next == kept { return kept }
    kept = next
  }
}

// Returns what `plan` prints.
pub fn plan(contents: [u8], records: [Text], options: Options = Options {}) -> Text {
  graph = parse(contents)
  named = records.map(name => graph.find(name))
  to_keep = options.keep.map(name => graph.find(name))
  home = options.under.map(name => graph.find(name))
  picks = picks_of(graph, options.patterns, named + to_keep)
  check_none_kept(graph, named, to_keep, "")

  requested = named + picks.keys()
  kept = if options.keep_protected { with_protected(graph, requested, to_keep) } else { to_keep }
  var goes = trace(graph, requested, kept)
  for id, pattern in picks { goes[id] = "matches {pattern}" }
  for id in named {
    if graph.permanent.has(id) { goes[id] = "requested, permanent" }
  }

  var text = goes.map((id, reason) => "remove {graph.names[id]} ({reason})\n").join("")
  for id in graph.declared() {
    if to_keep.has(id) {
      text.add("keep {graph.names[id]} (requested)\n")
    } else if kept.has(id) {
      protector = graph.protector_of(id, goes) else panic("that's why it's kept")
      text.add("keep {graph.names[id]} (protected by {graph.names[protector]})\n")
    }
  }

  (links, homeless) = new_links(graph, kept, home, goes)
  refusals = obstacles(graph, named, goes) + homeless
  if refusals != "" { return text + refusals }

  cut = graph.links().filter(link => goes.has(link.target) and not goes.has(link.source))
  for link in cut {
    text.add("unlink {graph.names[link.source]} {link.verb} {graph.names[link.target]}\n")
  }

  for link in links { text.add("link {link}\n") }
  text.add("total: remove {goes.size.with_commas()} of ")
  text.add("{graph.names.size.with_noun("record", "records")}, ")
  text + "and cut {cut.size.with_noun("link", "links")} from those that stay\n"
}

fn out_of_date(why: Str) -> Complaint {
  Complaint { exit_code: 1, message: "saved is out of date: {why}" }
}

pub data Listed {
  removed: List<Int> = [],
  named: List<Int> = [],
  picked: List<Int> = [],
  on_plain_lines: List<Int> = [],
  kept: List<Int> = [],
  unlinks: List<Text> = [],
  links: List<(Int, Int)> = [],
}

fn Graph.listed(self, name: Str) -> Int {
  @ids.get(name) else fail out_of_date("it lists {name}, which isn't in the graph")
}

pub fn read_plan(graph: Graph, plan_text: Str) -> Listed {
  var listed = Listed {}, has_total = false
  for index, line in plan_text.trim_prefix(byte_order_mark).split('\n').list() {
    if line.is_blank() { continue }
    match line.trim().split_n(' ', 3) {
      ["remove", name, reason] if not has_total => {
        id = graph.listed(name)
        listed.removed.push(id)
        if reason is "(requested)" | "(requested, permanent)" { listed.named.push(id) }
        if reason == "(requested)" { listed.on_plain_lines.push(id) }
        if reason.strip_prefix("(matches ")?.ends_with(")") == true { listed.picked.push(id) }
      }
      ["keep", name, _] if not has_total => listed.kept.push(graph.listed(name))
      ["link", home, rest] if not has_total and rest.split(' ').list() is ["shares", name] =>
        listed.links.push((graph.listed(home), graph.listed(name)))
      ["unlink", ..] if not has_total => listed.unlinks.push(line.trim())
      ["total:", ..] if not has_total => has_total = true
      ["refused:", ..] if not has_total => fail Complaint {
        exit_code: 1,
        message: "saved: this plan was refused",
      }
      else => fail Complaint {
        exit_code: 2,
        message: "saved: line {index + 1}: this isn't a line of a plan",
      }
    }
  }

  if has_total { return listed }
  fail Complaint {
    exit_code: 2,
    message: "saved: this isn't a whole plan, since it doesn't end with a total",
  }
}

// Returns what `apply` saves.
pub fn apply(contents: [u8], plan_text: Str) -> List<u8> {
  graph = parse(contents)
  Listed { removed, named, picked, on_plain_lines, kept, unlinks, links } =
    read_plan(graph, plan_text)
  check_none_kept(graph, named + picked, kept, "saved: ")
  goes = trace(graph, named + picked, kept)
  for id, name in graph.names {
    if goes.has(id) == removed.has(id) { continue }
    if goes.has(id) {
      fail out_of_date("it doesn't list {name}, which would go too")
    }

    fail out_of_date("it lists {name}, which would stay")
  }

  (needed, homeless) = new_links(graph, kept, links.first().map(link => link.0), goes)
  if obstacles(graph, named, goes) + homeless != "" { fail out_of_date("it would now be refused") }

  added = links.map(((home, id)) => "{graph.names[home]} shares {graph.names[id]}")
  if added.sorted() != needed.sorted() { fail out_of_date("its new links would now be different") }

  for id in on_plain_lines {
    if graph.permanent.has(id) {
      fail out_of_date("it doesn't say that {graph.names[id]} is permanent")
    }
  }

  for link in graph.links() {
    if link.verb is not "owns" | "shares" or goes.has(link.source) { continue }
    words = "{graph.names[link.source]} {link.verb} {graph.names[link.target]}"
    if goes.has(link.target) and not unlinks.has("unlink {words}") {
      fail out_of_date("it doesn't list `{words}`, which would be cut")
    }
  }

  body = contents.strip_prefix(byte_order_mark) else contents
  var saved = copy contents[..contents.size - body.size]
  for index, text in body.split_inclusive('\n') {
    stays = match graph.lines[index] {
      :blank => true
      :record(id) => not goes.has(id)
      :link(link) => not goes.has(link.source) and not goes.has(link.target)
    }

    if stays { saved.extend(text) }
  }

  for link in added {
    if not saved.ends_with("\n") { saved.push('\n') }
    saved.extend("{link}\n")
  }

  saved
}
