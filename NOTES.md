# Notes

## Open questions about the spec
1. **Should a plan sweep up records that were already out of reach?** Marking from the permanent
   collection finds those too, but the spec promises "exactly what removing a record would take with
   it". So they're left alone, unless a record that goes owns or shares them.
2. **Can a permanent record go?** The spec doesn't say. It can if the curator names it. A plan that
   would take one along unnamed, through its owner, is refused.
3. **Does protecting a record keep it in reach?** Here it doesn't: it only forbids the removal. If a
   protected record would lose its last reachable sharer, the plan is refused.
4. **Does "its owner is deleted" cover an owner that only fell out of reach?** Here it does, since
   otherwise cascading and marking would have no need to alternate. With several owners, losing any
   one is enough.
5. **Does "quick on a million records" cover a graph that's built to be slow?** Here it doesn't. One
   that needs thousands of rounds, each of which casts doubt on thousands of far-off records, takes
   time that grows as size × √size (README.md has figures). The alternative is a new tracer that keeps
   its routes between rounds, and may list the losses in another order.
6. **May another program write to the graph during `apply`?** Here it may, but it isn't locked out, so
   its change can be lost in the two cases below. The alternative is a lock that every writer takes.

## Rules that must always hold
1. Nothing is removed while a surviving record protects it.
2. A shared record stays while any reachable sharer remains, unless it or its owner is deleted.
3. What I name goes, with all that it owns and all that only it kept in reach.
4. Every loss has a true reason, and the reasons lead back to a record that I named.
5. No permanent record goes unless I name it.
6. Applying a plan removes exactly the listed records, and leaves no dangling links.
7. If a plan can't be applied, or the run is cut short, my file isn't left half changed.

## Other rules that a user would notice
- A record that was already out of reach and stays still counts as a survivor, so its protections
  hold. It doesn't keep what it owns or shares in reach.
- Naming a record twice is the same as naming it once. A name that starts with `-` goes after `--`.
- Names are compared byte for byte. One can't hold control characters or begin with a byte-order
  mark. A graph has at most 2,147,483,647 lines, since ids have 32 bits.
- A link may be repeated, or lead from a record to itself.
- Each loss has one reason, even if several apply. It names a record that's higher up in the plan.
- `apply` reads only which records a plan removes and which of those were requested, and needs the
  total to be there, as its last line. So a plan outlasts any change to the graph that leaves its
  losses the same, and a link to one of them that was added since is cut as well.
- `apply` keeps the other lines byte for byte. A comment at the end of a removed line goes with it.
- If another program changes the graph file while it's being read, the command starts again with the
  new one. If it changes the plan file while `apply` is reading that, `apply` exits with 2 and
  changes nothing.
- Such a change is noticed by the file's size, identity and two times, so a `chmod` or a rename counts
  as one. A graph's text is also compared between its readings, by checksums.
- A change to the graph is lost if it comes in the instant before `apply` replaces that, or comes
  after the last reading and moves neither time, as a write through a mapping may not.
- `apply` puts a new file in the graph's place, with the old one's permissions. Any other hard link
  keeps the old graph. A run that's killed may leave a hidden draft, which the next `apply` removes.
- `plan` exits with 141 if the reader of its output goes away, as `head` does.
- A plan can be applied only once, since its records are then missing.
