// The graphs and plans that several files of tests use.
import ./model { Museum }
import ./plain { Options }

pub const museum: Str = embed "../examples/museum.txt"

pub const nile_plan = """
  remove nile-1998 (requested)
  remove nile-label (owned by nile-1998)
  remove barge-photo (shared by nile-1998, and out of reach)
  remove barge-negative (owned by barge-photo)
  unlink collection shares nile-1998
  unlink gold-2026 mentions nile-1998
  total: remove 4 of 10 records, and cut 2 links from those that stay

  """

pub const photo_graph = """
  permanent collection
  record archive
  record nile
  record label
  record caption
  record photo
  record negative
  record scan
  collection owns archive
  collection shares nile
  nile owns label
  label owns caption
  nile owns photo
  photo owns negative
  photo owns caption
  label shares scan
  negative shares scan

  """

pub const photo_plan = """
  remove nile (requested)
  remove label (owned by nile)
  remove caption (owned by label)
  keep photo (requested)
  unlink collection shares nile
  unlink photo owns caption
  link archive shares photo
  total: remove 3 of 8 records, and cut 2 links from those that stay

  """

pub const year_graph = """
  permanent collection
  record silk-1998
  record nile-1998
  record gold-2026
  record nile-1998/label
  record barge-photo
  record mask-photo
  collection shares nile-1998
  collection shares silk-1998
  collection shares gold-2026
  nile-1998 owns nile-1998/label
  nile-1998/label shares barge-photo
  silk-1998 shares mask-photo
  gold-2026 shares mask-photo
  gold-2026 mentions nile-1998

  """

pub const year_plan = """
  remove silk-1998 (matches *-1998)
  remove nile-1998 (matches *-1998)
  remove nile-1998/label (owned by nile-1998)
  remove barge-photo (shared by nile-1998/label, and out of reach)
  unlink collection shares nile-1998
  unlink collection shares silk-1998
  unlink gold-2026 mentions nile-1998
  total: remove 4 of 7 records, and cut 3 links from those that stay

  """

pub const vault_graph = """
  permanent register
  permanent vault
  record silk
  record note
  record photo
  silk owns vault
  vault owns note
  silk owns photo
  register protects note

  """

pub const vault_refusal = """
  remove silk (requested)
  remove vault (owned by silk)
  remove note (owned by vault)
  keep photo (requested)
  refused: register stays, and protects note
  refused: vault is permanent, and wasn't requested
  refused: photo is kept, but would be out of reach

  """

// Returns the plain version's plan for a random museum.
pub fn plain_plan_for(sample: Museum, keep_protected: Bool = false) -> Text {
  plain.plan(sample.file(), sample.named.map(record => "r{record}"), Options {
    keep: sample.kept.map(record => "r{record}"),
    keep_protected,
    under: sample.home.map(record => "r{record}"),
  })
}
