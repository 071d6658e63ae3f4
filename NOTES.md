# Notes

## Open questions about the spec
None.

## Rules that must always hold
1. Nothing is removed while a surviving record protects it, even one that survives only because
   something was kept.
2. A shared record stays while any reachable sharer remains, unless it or its owner is deleted.
3. What I name or pick by a pattern goes, with all that it owns and all that only it kept in reach.
   The exception is a kept record, which no pattern, owner or sharer takes, and which keeps others in
   reach as a permanent one does.
4. Every loss has a true reason, and the reasons lead back to a record that I named or picked.
5. No permanent record goes unless I name it, and the plan shows it as requested and permanent.
   Fitting a pattern isn't enough.
6. Applying a plan removes exactly the listed records, whatever has come to fit its patterns since. It
   adds exactly the listed links, leaves no dangling links, and never cuts a surviving record's owning
   or sharing link that the plan doesn't list.
7. If a plan can't be applied, or the run is cut short, my file isn't left half changed.
8. A record that a plan keeps is still there, and in reach, once the plan is applied.
9. A pattern never picks a record whose name doesn't fit it.
10. An answer comes from one version of the graph, whether or not I reach it through a link.

## Other rules that a user would notice

### The graph
- Names are compared byte for byte. One can't hold control characters or begin with a byte-order
  mark.
- Only LF ends a line. Outside a comment, a CR counts as a space, so CR LF works too. Inside one, a CR
  is a mistake if anything but spaces, tabs and CRs follows it on that line, since an editor may show
  that as a line of its own.
- A link may be repeated, or lead from a record to itself.
- A graph has at most 2,147,483,647 lines, since ids have 32 bits.

### Planning
- Naming a record twice is the same as naming it once. A name that starts with `-` goes after `--`,
  or is joined to its option, as in `--keep=-a`. Such a pattern is joined too.
- A record that was already out of reach is left alone, unless a record that goes owns or shares it.
  It still counts as a survivor, so its protections hold. It doesn't keep what it owns or shares in
  reach, unless it's kept.
- Protecting a record doesn't keep it in reach. If a protected record would lose its last reachable
  sharer and isn't kept, the plan is refused.
- A pattern may fit only records that are named, kept or picked already, so a plan may remove nothing.
  Of several patterns that fit no record at all, the first is reported.
- `--keep-protected` keeps a record even if keeping another would have saved it. The `keep` line names
  the first survivor in the graph that protects it, which can be the record itself, or one that only
  stays because of it.
- A kept record needs a link even if it was out of reach already, or another kept record holds it.
  Keeping the home doesn't put that in reach. An unknown home is a mistake even if nothing is kept.
- The `matches` lines come straight after the `(requested)` lines. They, the `keep` lines, the `link`
  lines and the refusals of kept records each come in the order in which the graph declares the
  records.
- `plan` exits with 141 if the reader of its output goes away, as `head` does.

### Applying
- `apply` reads only which records a plan removes, requests, picks and keeps, and the links that it
  cuts and adds, and needs the total to be there, as its last line. It doesn't read the patterns. If
  an edited plan keeps a record that it also names or picks, `apply` exits with 2 and says which.
- Of several reasons why a plan is out of date, `apply` gives the first in README.md's list. Of several
  unlisted cuts, it names the first in the graph.
- The order of the `unlink` and `link` lines doesn't put a plan out of date, but a repeated `link` line
  or a second home does. A link on an `unlink` line may since have been repeated, and an `unlink` line
  that doesn't spell out a link of the graph is passed over, even if it's damaged or names a record
  that has gone.
- `apply` keeps the other lines byte for byte, and a comment at the end of a removed line goes with it.
  New links are added in the plan's order, and each ends with LF, even in a file that uses CR LF. A last
  line that lacks a newline gets one only if links follow it.
- `apply` puts a new file in the graph's place, with the old one's permissions. Any other hard link
  keeps the old graph. A run that's killed may leave a hidden draft, which the next `apply` removes.

### Files that change during a run
- Other programs aren't locked out, so a command starts again if the graph's text differs between its
  readings, or its size, identity, mode, owner or either of its times changes, as after a `touch`, a
  `chmod` or a rename. `apply` does so until the graph is left alone for a whole run, but both commands
  exit with 2 if it changes too often to be read, other than by being added to. They take a
  half-written graph for the whole. `apply` loses a change that comes in the instant before it replaces
  the file, one that comes after its last reading and moves neither time (as a write through a mapping
  may not), and whatever a writer adds later to the old file that it has kept open.
- If the plan file's size, identity, mode, owner or times change while `apply` is reading it, `apply`
  exits with 2 and changes nothing.
