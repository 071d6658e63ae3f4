# Notes

## Open questions about the spec
None.

## Rules that must always hold
1. Nothing is removed while a surviving record protects it, even one that survives only because
   something was kept.
2. A shared record stays while any reachable sharer remains, unless it or its owner is deleted.
3. What I name or pick by a pattern goes, with all that it owns and all that only it kept in reach.
   The exception is a kept record, which no pattern, owner or sharer takes, and which keeps others in
   reach as a permanent one does.
4. Every loss has a true reason, and the reasons lead back to a record that I named or picked.
5. No permanent record goes unless I name it, and the plan shows it as requested and permanent.
   Fitting a pattern isn't enough.
6. Applying a plan removes exactly the listed records, whatever has come to fit its patterns since. It
   adds exactly the listed links, and leaves no dangling links.
7. If a plan can't be applied, or the run is cut short, my file isn't left half changed.
8. A record that a plan keeps is still there, and in reach, once the plan is applied.
9. A pattern never picks a record whose name doesn't fit it.
10. `apply` never cuts a surviving record's owning or sharing link that the plan doesn't list.
11. An answer comes from one version of the graph, whether or not I reach it through a link.

## Other rules that a user would notice
- A record that was already out of reach is left alone, unless a record that goes owns or shares it.
  It still counts as a survivor, so its protections hold. It doesn't keep what it owns or shares in
  reach, unless it's kept.
- Protecting a record doesn't keep it in reach. If a protected record would lose its last reachable
  sharer and isn't kept, the plan is refused.
- An owner that goes because it fell out of reach takes what it owns, like any other. With several
  owners, losing any one is enough.
- `--keep-protected` keeps each record that would go without it and that a survivor protects, unless
  it's named or picked, and as few as that allows. It does so even if keeping another would have saved
  the record.
- An unknown `--under` is a mistake even if nothing is kept.
- A pattern is only a mistake if it fits no record at all, and the first such pattern is named. It may
  fit only records that are named, kept or picked already, so a plan may remove nothing.
- The `matches` lines come straight after the `(requested)` lines, in the order in which the graph
  declares the records.
- A kept record's line names the first survivor in the graph that protects it. That can be the record
  itself, or one that only stays because of it.
- Each kept record that the remaining old links leave out of reach gets one link from the home. That
  includes one that was out of reach already, or that another kept record holds. The home has to be in
  reach by those old links, so keeping it isn't enough.
- The `keep` lines, the `link` lines and the refusals of kept records each come in the order in which
  the graph declares the records.
- Naming a record twice is the same as naming it once. A name that starts with `-` goes after `--`,
  or is joined to its option, as in `--keep=-a`. Such a pattern is joined too.
- Names are compared byte for byte. One can't hold control characters or begin with a byte-order
  mark. A graph has at most 2,147,483,647 lines, since ids have 32 bits.
- A link may be repeated, or lead from a record to itself.
- Each loss has one reason, even if several apply. It names a record that's higher up in the plan.
- `apply` reads only which records a plan removes, requests, picks and keeps, and the links that it
  cuts and adds, and needs the total to be there, as its last line. It doesn't read the patterns.
- An `unlink` line that doesn't spell out a link of the graph is passed over, even if it's damaged or
  names a record that has gone. Of several unlisted cuts, `apply` names the first in the graph.
- A new record that would go with the listed ones puts a plan out of date, whether or not it fits a
  pattern. So does a picked record that has become permanent.
- If an edited plan keeps a record that it also requests or picks, `apply` exits with 2 and names it.
- The order of a plan's `link` lines doesn't make it out of date, but a repeated one or a second home
  does.
- `apply` keeps the other lines byte for byte. A comment at the end of a removed line goes with it.
- New links go at the end of the graph, in the plan's order. Each ends with LF, even in a file that
  uses CR LF. A last line that lacks a newline gets one only if links follow it.
- If another program changes the graph file while it's being read, the command starts again with the
  new one. If it changes the plan file while `apply` is reading that, `apply` exits with 2 and
  changes nothing.
- Such a change is noticed by the file's size, identity, mode, owner and two times, so a `touch`, a
  `chmod` or a rename counts as one. A graph's text is also compared between its readings.
- If a graph changes too often to be read, other than by being added to, both commands exit with 2.
  Otherwise `apply` keeps starting again until the graph is left alone for a whole run.
- Other programs aren't locked out of the graph. A change is lost if it comes in the instant before
  `apply` replaces the file, or comes after the last reading and moves neither time, as a write
  through a mapping may not.
- What a writer adds after a pause is lost too, if it has kept the file open and `apply` has replaced
  that meanwhile. Both commands take the part that's written so far for the whole graph.
- `apply` puts a new file in the graph's place, with the old one's permissions. Any other hard link
  keeps the old graph. A run that's killed may leave a hidden draft, which the next `apply` removes.
- `plan` exits with 141 if the reader of its output goes away, as `head` does.
- A plan can be applied only once, since its records are then missing.
- A graph that's built to be slow needn't be quick, and nor does a long chain of protectors that each
  save the next. README.md has figures.
