# Notes

## Open questions about the spec
1. **Should a plan sweep up records that were already out of reach?** Marking from the permanent
   collection finds those too, but the spec promises "exactly what removing a record would take with
   it". So they're left alone, unless a record that goes owns or shares them.
2. **Can a permanent record go?** The spec doesn't say. It can if the curator names it. A plan that
   would take one along unnamed, through its owner, is refused.
3. **Does protecting a record keep it in reach?** Here it doesn't: it only forbids the removal. If a
   protected record would lose its last reachable sharer, the plan is refused.
4. **Does "its owner is deleted" cover an owner that only fell out of reach?** Here it does, since
   otherwise cascading and marking would have no need to alternate. With several owners, losing any
   one is enough.

## Rules that must always hold
1. Nothing is removed while a surviving record protects it.
2. A shared record stays while any reachable sharer remains, unless it or its owner is deleted.
3. What I name goes, with all that it owns and all that only it kept in reach.
4. Every loss has a true reason, and the reasons lead back to a record that I named.
5. No permanent record goes unless I name it.
6. Applying a plan removes exactly the listed records, and leaves no dangling links.
7. If a plan can't be applied, or the run is cut short, my file isn't left half changed.
