import ./graph { Kind, Line, Link }
import ./plain
import ./untidy { UntidyFile, damaged }

// Reads a graph from memory. Other modules' tests use this too.
pub fn parse(contents: [u8], piece_size: Size = usual_piece_size) -> Graph {
  indexed = read(:memory(copy contents), piece_size) catch io.Error(_) { panic("it's in memory") }
  take indexed.graph
}

fn complaint(contents: [u8]) -> Text {
  _ = parse(contents) catch e { return "{e}" }
  "accepted"
}

test "a link may come before its records, and comments count as blank" {
  graph = parse("hall shares vase # since 1998\n\n# Ming\nrecord vase\npermanent hall")
  expect graph.lines() == [:link(Link(1, :shares, 0)), :blank, :blank, :record(0), :record(1)]
  expect graph.permanent.list() == [1]
  expect graph.name(1) == "hall" and graph.name(0) == "vase"
}

test "a record is found by its exact name" {
  indexed = read(:memory(copy "record vase\npermanent hall".bytes))
  expect indexed.find("hall") == 1 and indexed.find("Vase") is none
}

test "each kind of link is read" {
  kind = each(Kind.all)
  expect parse("record a\na {kind.name} a").lines()[1] == :link(Link(0, kind, 0))
}

test "a byte-order mark, tabs and CR LF make no difference" {
  (untidy, tidy) = (parse("\u{feff}record a\r\n\ta\towns  a \r\n"), parse("record a\na owns a\n"))
  expect Graph { ..untidy, checksums: tidy.checksums } == tidy
}

test "no name is reserved, and # only starts a comment at the start of a word" {
  graph = parse("record record\nrecord owns\nrecord été#2\nrecord owns owns")
  expect graph.record_count() == 3 and graph.name(2) == "été#2"
  expect graph.lines()[3] == :link(Link(1, :owns, 0))
}

test "a name can't begin with a byte-order mark" {
  expect parse("record a\n\u{feff}b mentions c\nrecord \u{feff}b\nrecord c") fails BadGraph {
    line_number: 3,
    problem: :bad_line(:unprintable_name),
  }
}

expect parse("").record_count() == 0

test "a mistake is reported with its line" {
  expect complaint("record a\npermanent a") == "line 2: a is already declared"
  expect complaint("record a\n\na owns b") == "line 3: b is never declared as a record"
  expect complaint("b mentions a\nrecord a") == "line 1: b is never declared as a record"
  expect complaint("a likes b")
    == "line 1: expected owns, shares, protects or mentions, but found likes"
  expect complaint("record a\u{1b}b") == "line 1: a name can't contain control characters"
  expect complaint(concat(["record a\n", [0xff]])) == "line 2: it isn't UTF-8"
  expect parse(each("record", "record #a", "a owns", "a owns b c")) fails BadGraph {
    line_number: 1,
    problem: :bad_line(:malformed),
  }
}

test "damaged input is read or rejected, and never panics" (position: u8, new_byte: u8?) {
  var contents = copy "permanent a # é\nrecord b\n\na owns b\r\nb mentions a\n".bytes
  at = Int(position) % contents.size
  if new_byte is some(byte) { contents[at] = byte } else { contents.truncate(at) }
  _ = complaint(contents)
}

table Scrap  | text: Str {
  space      | " "
  tab        | "\t"
  cr         | "\r"
  form_feed  | "\u{c}"
  wide_space | "\u{a0}"
  hash       | "#"
  statement  | "a protects a"
}

test "a comment is a mistake just when an editor could show some of it on another line" (
  scraps: List<Scrap>,
) {
  comment = scraps.map(scrap => scrap.text).join("")
  shown_lines = comment.split('\r').list()
  hides_something = shown_lines[1..].any(line => line.replace(" ", "").replace("\t", "") != "")
  for start in ["", "\r", "record b ", "permanent b\r", "a owns a ", "a\rowns a\t"] {
    for ending in ["", "\nrecord c\n"] {
      if hides_something {
        expect parse("record a\n{start}#{comment}{ending}") fails BadGraph { line_number: 2, .. }
      } else {
        expect parse("record a\n{start}#{comment}{ending}").lines()
          == parse("record a\n{start}{ending}").lines()
      }
    }
  }
}

// Says what each line was read as, or what's wrong with the file.
fn reading(contents: [u8], piece_size: Size) -> List<Text> {
  graph = parse(contents, piece_size) catch e { return ["graph: {e}"] }
  graph.lines().map(line => match line {
    :blank => ""
    :record(id) => "{graph.name(id)} {graph.permanent.has(id)}"
    :link(link) => "{graph.name(link.source())} {link.kind().name} {graph.name(link.target())}"
  })
}

fn plain_reading(contents: [u8]) -> List<Text> {
  graph = plain.parse(contents) catch e { return [e.message] }
  graph.lines.map(line => match line {
    :blank => ""
    :record(id) => "{graph.names[id]} {graph.permanent.has(id)}"
    :link(link) => "{graph.names[link.source]} {link.verb} {graph.names[link.target]}"
  })
}

test "a file is read as the plain version reads it, wherever its pieces are cut" {
  set_time_limit(120s)
  piece_size = each(7, 100, 1000, usual_piece_size)
  for seed in 0..300 {
    sample = UntidyFile.random(seed, if piece_size < 1000 { 10 } else { 150 }).contents
    for contents in [sample, damaged(sample, seed)] {
      expect reading(contents, piece_size) == plain_reading(contents)
    }
  }
}

test "the newline that ends a graph's last line doesn't count as another line" {
  file = Input.memory(copy "record a\nrecord b\n".bytes)
  expect read(file, line_limit: 2).graph.record_count() == 2
}

test "a graph is too long just when it has more lines than the limit" {
  set_time_limit(120s)
  piece_size = each(3, 100, usual_piece_size)
  for seed in 0..60 {
    contents = UntidyFile.random(seed, 6).contents
    line_count = contents.split_inclusive('\n').size
    file = Input.memory(copy contents)
    expect read(file, piece_size, line_limit: line_count).graph == parse(contents, piece_size)
    for line_limit in 0..line_count {
      _ = read(file, piece_size, line_limit) catch BadGraph(error) {
        expect error == BadGraph { line_number: line_limit + 1, problem: :too_many_lines }
        continue
      }

      panic("it's too long")
    }
  }
}
