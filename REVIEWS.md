# Reviews

## 2027-01-09, at b879ec9
**No bug was found.** All of this was tried on the built program.
- About 24,000 random graphs of 3 to 80,000 records, against a model written for this review. They
  mixed names, `--match`, `--keep`, `--keep-protected` and `--under`, with untidy lines, CR LF,
  byte-order marks, long names and names such as `owns`, `total:` and `(requested)`. The exit codes,
  losses, `matches` lines, kept records, cut links and the bytes that `apply` saved all agreed.
- A million records as a museum, a two-way chain, a grid and a hub, with 50,000 names, 20,000
  `--keep`s or a pattern of 100 stars, and a name of 50 MB. Each took 0.3 s or less, and 1,000
  patterns took 1.2 s.
- Eight `apply`s at once, through the file and a link to it. Also killing `apply`, and appending to
  the graph during it.
- Piping `plan` into `apply`, swapped arguments, a doubled plan, chains of links, odd file names,
  modes and owners, and output that's full or closed.

### For the owner to decide
These follow from what README.md or NOTES.md says, but each could hurt a user. The worst is first.

1. **Should `apply` guard against a program that's still writing the graph?** If the writer pauses,
   `apply` takes the part so far for the whole graph, and all that's written afterward is lost.
   NOTES.md says that others aren't locked out, but doesn't list this among the changes that are lost.

       printf 'permanent c\nrecord a\nc shares a\n' > first
       goes-with plan first a > plan
       (cat first; sleep 1; printf 'record b\nc shares b\nc protects a\n') > graph &
       sleep 0.3; goes-with apply graph plan; wait

   It exits with 0, and the graph is just `permanent c`. So `b` is gone, and so is the protected `a`.
   A writer that reopens the file for each line only loses one in the instant that NOTES.md names.
   That was about 20 ms for a 352 MB graph behind a symbolic link, and wasn't hit without the link.
2. **Should a new owner or sharer put a plan out of date?** Plan to delete `old`, which owns `photo`.
   Then a colleague adds `new owns photo`, where `new` is in reach. `apply` removes `photo`, cuts that
   link, and exits with 0 in silence, though the plan that was approved has no such `unlink` line.
3. **Should a record that's out of reach hold on to what it owns?** With `permanent c`, `c shares old`,
   `old shares photo` and `draft owns photo`, where nothing holds `draft` yet, deleting `old` takes
   `photo` from its surviving owner. Only an `unlink` line shows that. In a graph with no permanent
   record, losing any one sharer takes a record.
4. **Should keeping an exhibition take what it owns out of a match?** `--match 'E-*' --match 'E-*/*'
   --keep E-2` keeps `E-2` but removes `E-2/label`, which it owns. The plan does list that.
5. **Is a long chain of protectors still allowed to be slow?** Let one exhibition own n reports, each
   of which protects the next, and let a permanent record protect the first. With no other records,
   `--keep-protected` takes 2.5 s for 10,000 and 21 s for 30,000, and was stopped after two minutes
   for 100,000. README.md's only figure is for a chain of 100.
