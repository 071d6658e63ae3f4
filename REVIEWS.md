# Reviews

## 2027-01-09, at b879ec9
**No bug was found.** All of this was tried on the built program.
- About 24,000 random graphs of 3 to 80,000 records, against a model written for this review. They
  mixed names, `--match`, `--keep`, `--keep-protected` and `--under`, with untidy lines, CR LF,
  byte-order marks, long names and names such as `owns`, `total:` and `(requested)`. The exit codes,
  losses, `matches` lines, kept records, cut links and the bytes that `apply` saved all agreed.
- A million records as a museum, a two-way chain, a grid and a hub, with 50,000 names, 20,000
  `--keep`s or a pattern of 100 stars, and a name of 50 MB. Each took 0.3 s or less, and 1,000
  patterns took 1.2 s.
- Eight `apply`s at once, through the file and a link to it. Also killing `apply`, and appending to
  the graph during it.
- Piping `plan` into `apply`, swapped arguments, a doubled plan, chains of links, odd file names,
  modes and owners, and output that's full or closed.

### For the owner to decide
These follow from what README.md or NOTES.md says, but each could hurt a user. The worst is first.

1. **Should `apply` guard against a program that's still writing the graph?** If the writer pauses,
   `apply` takes the part so far for the whole graph, and all that's written afterward is lost.
   NOTES.md says that others aren't locked out, but doesn't list this among the changes that are lost.

       printf 'permanent c\nrecord a\nc shares a\n' > first
       goes-with plan first a > plan
       (cat first; sleep 1; printf 'record b\nc shares b\nc protects a\n') > graph &
       sleep 0.3; goes-with apply graph plan; wait

   It exits with 0, and the graph is just `permanent c`. So `b` is gone, and so is the protected `a`.
   A writer that reopens the file for each line only loses one in the instant that NOTES.md names.
   That was about 20 ms for a 352 MB graph behind a symbolic link, and wasn't hit without the link.
2. **Should a new owner or sharer put a plan out of date?** Plan to delete `old`, which owns `photo`.
   Then a colleague adds `new owns photo`, where `new` is in reach. `apply` removes `photo`, cuts that
   link, and exits with 0 in silence, though the plan that was approved has no such `unlink` line.
3. **Should a record that's out of reach hold on to what it owns?** With `permanent c`, `c shares old`,
   `old shares photo` and `draft owns photo`, where nothing holds `draft` yet, deleting `old` takes
   `photo` from its surviving owner. Only an `unlink` line shows that. In a graph with no permanent
   record, losing any one sharer takes a record.
4. **Should keeping an exhibition take what it owns out of a match?** `--match 'E-*' --match 'E-*/*'
   --keep E-2` keeps `E-2` but removes `E-2/label`, which it owns. The plan does list that.
5. **Is a long chain of protectors still allowed to be slow?** Let one exhibition own n reports, each
   of which protects the next, and let a permanent record protect the first. With no other records,
   `--keep-protected` takes 2.5 s for 10,000 and 21 s for 30,000, and was stopped after two minutes
   for 100,000. README.md's only figure is for a chain of 100.

## 2027-01-09, at cd73bfd
**Two bugs were found.** Both need another program to touch the graph during a run, and neither lost
a record. `goes-with` below is the built program.

### Bug 1: `apply` through a symbolic link undoes a `chmod`, so a private graph is public again

    { echo record e; seq -f 'record EXH-1962-%.0f/label' 4000000; } > graph
    chmod 644 graph; ln -s graph link; goes-with plan graph e > plan
    goes-with apply link plan &
    until [ -s .graph.*.saving~ ]; do :; done; chmod 600 graph    # while the draft is being written
    wait $!; stat -c %a graph

- **Right answer:** 600. NOTES.md says that a `chmod` counts as a change, that the new file gets the old
  one's permissions, and that a change is only lost in the instant before the file is replaced.
- **What it did:** exited with 0 in silence and left 644, in 10 runs of 10. The `chmod` came about 0.15
  to 0.3 s before the file was replaced. A line that's appended at that point is kept, and
  `apply graph plan` left 600 in 10 runs of 10.

### Bug 2: a graph that's rewritten and grows during a run is mixed with the old one
Here `plan` allows a deletion that both the old graph and the new one refuse. Run this with Python:

    import os, subprocess, time
    filler = ''.join(f'record EXH-1962-{n}/label\n' for n in range(4_000_000))
    head = 'permanent c\nrecord e\nrecord a\nrecord b\ne owns a\n'
    open('graph', 'w').write(head + filler + 'c protects a\n')
    run = subprocess.Popen(['goes-with', 'plan', 'graph', 'e'])
    time.sleep(0.01); os.utime('graph'); time.sleep(0.02)
    with open('graph', 'r+b', buffering=0) as f:
        f.write(head.replace('owns a', 'owns b').encode())
        f.seek(-2, 2); f.write(b'b\nrecord new\n')
    print('exit', run.wait())

- **Right answer:** exit 1, with `refused: c stays, and protects b`. README.md says that a graph that's
  changed during a run isn't mixed with the old one, and NOTES.md that the command starts again with
  the new one. This change moves the file's size and both its times.
- **What it did:** exited with 0, in 20 runs of 20, and printed the plan below. That has the old graph's
  `e owns a` and the new one's ending, which were never in the file together. `apply` did then reject
  it as out of date.

      remove e (requested)
      remove a (owned by e)
      total: remove 2 of 4,000,005 records, and cut 0 links from those that stay

- The answer is right without the `utime`, or if the file keeps its size. After the `utime`, saving the
  whole new graph by `dd conv=notrunc` gave the wrong plan in 3 runs of 20, and by `cp` while `plan` was
  suspended, in 20 of 20.
- `apply` through a symbolic link mixes them too, and needs no `utime`. End that graph with
  `c mentions b` instead, and apply its plan for `e`. After 0.02 s, rename `b` to `z` in place on both
  lines, and add `record new`. Both graphs accept the plan, but it exited with 2 and `z is never
  declared as a record`, in 15 runs of 15. It changed nothing.

### What else was tried, and was right
- Every Unicode character that a name may have, alone and at each end of one, through `plan`,
  `--keep-protected` and `apply`. Also arguments with commas, `=`, `@` or bytes that aren't UTF-8.
- A graph of 4.5 GB, as a file, a pipe and a link. A million refusals of each kind, a million URLs as
  names, a ring of a million protectors and 50 million blank lines each took 0.4 s or less.
- 400 random graphs of up to 60,000 records got the same plans on one, three and four cores, and in a
  build without AVX-512. `apply` saved just what each plan listed.
- Errors and signals injected at the calls on files, and limits on file size and open files. The graph
  was always the old one or the new one. If the folder can't be synced, `apply` exits with 2 though it
  has replaced the graph. It waited until it was stopped when closing the graph was made to fail.
- Pipes that stall for 70 s, a sync or rename that takes 45 s, `flock` around `apply`, ACLs, closed
  standard streams, and `..` after a link to a folder.

### For the owner to decide
1. **Should `--keep a b` be a mistake?** It keeps `a` and deletes `b`, even if `b` is permanent, since
   `b` is taken for a RECORD. The plan does list `remove b (requested)`.
2. **Should a named record that has become permanent put a plan out of date?** Plan to delete `a`,
   change `record a` to `permanent a`, and apply. It's removed in silence, where a picked one isn't.
3. **Should a lone CR in a comment be a mistake?** In `# loans<CR>c protects a`, which some editors
   show as two lines, the protection is part of the comment, so `a` can be deleted.
