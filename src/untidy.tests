// Random museums as people might write them: in any order, with odd names, spacing and mistakes.
import random
import ./model { Museum }
import ./plain { Options }

pub data UntidyFile {
  contents: List<u8>,
  named: List<Text>,
  options: Options,
  patterns: List<Text>,
}

const prefixes: List<Text> = [
  "r", "p", "record", "owns", "OBJ.", "é", "a#", "!", "permanent", "EXH/", "(*)",
]

// The sizes gather around those at which the reader changes its method.
const paddings: List<Int> = [0, 0, 0, 3, 6, 12, 14, 22, 27, 28, 29, 30, 31, 56, 62, 300]

const stray_bytes: List<u8> = [0, 9, 10, 11, 13, 32, 35, 114, 120, 127, 0xc3, 0xff]

pub fn UntidyFile.random(seed: Int, max_records: Int) -> UntidyFile {
  museum = Museum.random(seed, max_records).keeping_some(seed)
  var rng = random.new(seed + 1)
  names = List.filled_by(museum.is_permanent.size, record => {
    padding = "x".repeat(paddings[rng.below(paddings.size)])
    "{prefixes[rng.below(prefixes.size)]}{padding}{record}"
  })

  var statements = List<List<Text>>()
  for record, is_permanent in museum.is_permanent {
    statements.push([if is_permanent { "permanent" } else { "record" }, names[record]])
  }

  for tie in museum.ties {
    statements.push([names[tie.source], tie.verb, names[tie.target]])
  }

  for _ in 0..rng.below(3) { statements.push([]) }
  rng.shuffle(edit statements)

  tidiness = [1, 4, 1000][rng.below(3)]
  lines = statements.map(words => {
    if rng.below(tidiness) == 0 { untidy_line(words, edit rng) } else { words.join(" ") }
  })

  start = if rng.below(5) == 0 { "\u{feff}" } else { "" }
  ending = if rng.below(4) == 0 { "\r\n" } else { "\n" }
  UntidyFile {
    contents: concat([start, lines.join(ending), ending.repeat(rng.below(2))]),
    named: museum.named.map(record => names[record]),
    options: Options {
      keep: museum.kept.map(record => names[record]),
      keep_protected: seed % 3 > 0,
      under: museum.home.map(record => names[record]),
    },
    patterns: List.filled_by(
      1 + rng.below(3),
      _ => pattern_like(names[rng.below(names.size)], edit rng),
    ),
  }
}

// Puts a star in place of a run of the name's last part, so the pattern fits it and perhaps others.
fn pattern_like(name: Str, edit rng: random.Rng) -> Text {
  start = name.first_bytes(max(rng.below(name.size + 1), (name.find('/') else -1) + 1))
  "{start}*{name[start.size..].last_bytes(rng.below(3))}"
}

fn untidy_line(words: [Text], edit rng: random.Rng) -> Text {
  indent = ["", "", " ", "\t"][rng.below(4)]
  gap = [" ", " ", "  ", "\t", "\u{c}"][rng.below(5)]
  ending = ["", " ", "\r", " #", " # a owns b", " #é"][rng.below(6)]
  "{indent}{words.join(gap)}{ending}"
}

// Makes up to three random edits, each of which changes a byte, or drops or repeats a line.
pub fn damaged(contents: [u8], seed: Int) -> List<u8> {
  var rng = random.new(seed)
  var lines = contents.split_inclusive('\n').map(line => copy line)
  for _ in 0..=rng.below(3) {
    if lines.is_empty() { break }
    at = rng.below(lines.size)
    match rng.below(4) {
      0 => lines.remove(at)
      1 => lines.insert(rng.below(lines.size), lines[at])
      else => lines[at][rng.below(lines[at].size)] = stray_bytes[rng.below(stray_bytes.size)]
    }
  }

  lines.flatten()
}
