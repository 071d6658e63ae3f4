# What Goes With This Record
`goes-with` shows exactly what deleting a record would take with it, with a reason for each loss, and can then carry that plan out.

    stet build -o tmp/goes-with
    cp examples/museum.txt tmp/museum.txt
    tmp/goes-with plan tmp/museum.txt nile-1998 > tmp/nile.plan
    cat tmp/nile.plan
    tmp/goes-with apply tmp/museum.txt tmp/nile.plan

The plan reads:

    remove nile-1998 (requested)
    remove nile-label (owned by nile-1998)
    remove barge-photo (shared by nile-1998, and out of reach)
    remove barge-negative (owned by barge-photo)
    unlink collection shares nile-1998
    unlink gold-2026 mentions nile-1998
    total: remove 4 of 10 records, and cut 2 links from those that stay

`plan GRAPH RECORD...` changes nothing. If the plan is refused, it ends with what's in the way, as `tmp/goes-with plan examples/museum.txt silk-road-2004` shows.

`apply GRAPH PLAN` takes the listed records and their links out of the graph file, adds any new links at its end, and prints nothing. It plans again first, keeping just the records that the plan does. It changes nothing if the plan is out of date, and gives the first of these reasons that applies:
- The losses or the new links would now be different, or the plan refused.
- A record on a plain `(requested)` line is now permanent. One that's permanent when you name it is listed as `(requested, permanent)`, and goes whether or not it still is.
- It would cut a survivor's `owns` or `shares` link that isn't on an `unlink` line. The order of those lines doesn't matter, nor does a listed link that has since gone or been repeated. A new `mentions` link is just cut, as is any link from a record that goes.

Both exit with 0 for success, 1 for a plan that's refused or out of date, and 2 for a mistake in the command or a file.

## Picking records by a pattern
`--match PATTERN` deletes the records whose names fit. It may be repeated, and used with or without RECORD arguments. Quote the pattern, so that the shell leaves it alone:

    tmp/goes-with plan examples/museum.txt --match 'nile-*'

The plan reads:

    remove nile-1998 (matches nile-*)
    remove nile-label (matches nile-*)
    remove barge-photo (shared by nile-1998, and out of reach)
    remove barge-negative (owned by barge-photo)
    unlink collection shares nile-1998
    unlink gold-2026 mentions nile-1998
    total: remove 4 of 10 records, and cut 2 links from those that stay

A pattern has to fit the whole name, byte for byte. `*` stands for any run of characters without a `/`, even an empty one, so `EXH-1962-*` fits `EXH-1962-5` but not `EXH-1962-5/label-3`. No other character is special. A pattern that fits no record is a mistake.

- A picked record is listed once, with the first pattern that fits. One that you also name is `(requested)`.
- `--keep` takes a record out of the match. `--keep-protected` doesn't, so the plan is refused if a survivor protects a picked record.
- A permanent record that fits refuses the plan, unless you also name it or keep it.
- `apply` starts from the plan's `requested` and `matches` lines, and doesn't look for new matches.

## Keeping some of the records
A protected loan note needn't block a deletion, and a photograph can be saved from one:

    tmp/goes-with plan examples/museum.txt nile-1998 silk-road-2004 \
      --keep barge-photo --keep-protected --under collection

The plan reads:

    remove nile-1998 (requested)
    remove silk-road-2004 (requested)
    remove nile-label (owned by nile-1998)
    keep barge-photo (requested)
    keep robe-loan-note (protected by loan-register)
    unlink collection shares nile-1998
    unlink collection shares silk-road-2004
    unlink gold-2026 mentions nile-1998
    link collection shares barge-photo
    link collection shares robe-loan-note
    total: remove 3 of 10 records, and cut 3 links from those that stay

| Option | Meaning |
|-|-|
| `--keep RECORD` | Keeps that record, which can't also be a RECORD argument. It may be repeated. |
| `--keep-protected` | Also keeps each record that would otherwise go and that a survivor protects, even a survivor that only stays because something is kept. Those that you name or pick aren't kept, and records that only protect each other still go. |
| `--under HOME` | Names the record that will share each kept record that would be left out of reach. |

No owner or sharer takes a kept record, and it keeps others in reach as a permanent one does. What it owns still goes if another owner goes. If it needs a link, the plan is refused unless HOME is given, stays and is in reach by the old links.

## The graph file
It's UTF-8 text, with one statement on each line, in any order. A name is one word, and a word that starts with `#` begins a comment.

| Line | Meaning |
|-|-|
| `record a` | Declares a record. Each is declared exactly once. |
| `permanent a` | Declares a record of the permanent collection. It goes only if you name it, and a plan that would take it otherwise, even by a pattern, is refused. |
| `a owns b` | If a goes, so does b, whoever else owns or shares it, unless b is kept. |
| `a shares b` | If a goes, so does b, unless b is still in reach or is kept. |
| `a protects b` | A plan that removes b is refused, unless it removes a too. |
| `a mentions b` | Neither keeps b nor takes it. If either goes, the link is cut. |

A record is *in reach* if owning and sharing links lead to it from a permanent record, through records that stay.

## What's proved
The proofs cover the decisions. Reading the files and the command, printing the plan, and copying the lines that stay are only tested. Which records go is checked on every run, as the next section says.

Planning:
- The patterns pick exactly the records whose names fit, apart from those that you name as a RECORD or with `--keep`. A pattern is a mistake just when it fits no record. A picked record's reason is the first pattern that fits it.
- A `*` never stands for a `/`, and a pattern without a `*` fits no name but itself.
- A plan is refused exactly when it would remove something that a surviving record protects, or a permanent record that you didn't name, or when a kept record needs a link and there's no home in reach.
- A plan cuts just the links from a record that stays to one that goes, and lists as kept just the records that it keeps.
- `plan` changes no file.

Applying:
- `apply` checks the saved plan against the graph before it replaces the file. The check passes just when planning again gives the same losses and new links, and no refusal, and the plan lists each owning or sharing link that a survivor would lose, and has no permanent record on a plain `(requested)` line.
- The lines that it chooses to remove, from that same graph, are exactly those of the listed records and the links to and from them.
- No link that stays or is added has a removed record at either end, and no protection is cut unless its protector goes.
- It only succeeds once it has replaced the file, or found that there's nothing to change.
- It only copies text that it has kept in memory since the graph was read, or whose checksum is the same as it was then.
- It replaces the file only once the new one is on disk, and the old one's size, times, identity, mode and owner are as they were before the new one was begun. That's so through a symbolic link too.

## What's checked on every run
The searches for the losses and for what's in reach aren't proved. A proved audit looks at each plan, and the program stops before it prints or applies one that breaks any of these rules. src/rules.stet has their exact words. In the first five, a kept record counts as permanent for what's in reach.
- What you name or pick goes. So does all that's owned by a record that goes and isn't kept, and all that's shared by one and is out of reach.
- Nothing else goes: the losses are the fewest that meet that rule.
- Each loss is listed once, with a true reason. You named or picked it, or a loss higher up owns it, or one higher up shares it and the losses above it have already put it out of reach. So the reasons lead back to a record that you named or picked.
- A shared record stays while any reachable sharer remains, unless it or its owner is deleted.
- A record that was in reach either goes or is still in reach.
- The kept records are those that you name with `--keep`, and with `--keep-protected`, the fewest others that meet its rule. A protection can then only refuse a plan if it's of a record that you asked to delete.
- No kept record goes. Unless the plan is refused, each is in reach once the new links are added.
- There's one new link from the home to each kept record that the remaining old links leave out of reach, and no other.

## What's only tested
- That the search finds the right plan and the audit accepts it, so that the program doesn't stop. The losses, the kept records and the new links are compared with a slow model, on thousands of random graphs. So are the losses for every way to own and share among three records and a permanent one.
- Reading the files, which includes finding each line's record or link, each record's name and a saved plan's `requested`, `matches` and `unlink` lines, and refusing a link to an undeclared name. Also printing the plan and what's in its way, which protector a `keep` line names, the order of the lines, copying the chosen lines in order, and writing the new links after them. src/plain.tests is a plain version of the whole program, and the two have to print and save the same bytes, for tidy, untidy and damaged files.
- That the names and options in your command reach the plan as you gave them, and that the exit code is right.
- That `apply` leaves alone a record that has come to fit a pattern.
- That a plan that's cut short before its `total:` isn't accepted. The words after that aren't read.
- That a kill, a power loss or a failing disk leaves the old graph file or the new one, and that runs at the same time take turns.
- That the new file has the old one's mode, even after a `chmod` during the run.
- That a graph or a plan that's changed during a run isn't mixed with the old one, even if it keeps its size and its time is put back. For a graph, that's so even if only its bytes change. NOTES.md says which changes can't be noticed. Don't run `apply` while another program has the graph open for writing, since what that writes afterward is lost.

## Speed
A large graph is read a piece at a time on all cores, and its text isn't kept in memory. Set `STET_CORES` to use fewer, which doesn't change the plan.

These are for a catalogue of 4 million records and 10 million links (545 MB), on four cores. One core takes three to four times as long, and a busy machine can add half. slow/catalogue.py makes the graphs and times them.

| Run | Lines in order | Shuffled | Memory |
|-|-:|-:|-:|
| `plan` one exhibition | 0.15 s | 0.18 s | 260 MB |
| `plan` a recent decade, which is refused | 0.25 s | 0.27 s | 370 MB |
| `plan` three old decades, a quarter of the records | 0.32 s | 0.45 s | 385 MB |
| `apply` that plan | 0.47 s | 0.57 s | 390 MB |
| `plan` the recent decade, keeping its 5,879 protected loan notes | 0.30 s | 0.38 s | 440 MB |

Each pattern is tried on every name. Planning `--match 'EXH-1962-*'` in that catalogue takes 0.2 to 0.3 s, and sixty such patterns take 0.8 s.

`apply` takes about 0.05 s longer for a plan that cuts three million owning or sharing links, or 0.15 s if they're no longer in the graph's order.

A graph that comes from a pipe is kept in memory whole. So is one that's changed during the run.

These are for a million records, with the lines shuffled. test/million.py makes the graphs.

| Graph | Links | `plan` | `apply` |
|-|-:|-:|-:|
| A museum that loses a third of its records (152 MB) | 3.0 million | 0.2 s | 0.3 s |
| A chain a million deep | 1.0 million | 0.5 s | 0.5 s |
| Cascading and marking alternate 333,333 times | 1.7 million | 0.4 s | 0.4 s |
| That museum, keeping 10,000 protected records | 3.0 million | 0.4 s | 0.3 s |
| That museum, with four patterns that pick its lost exhibitions and labels | 3.0 million | 0.2 s | 0.3 s |
| That chain, with three patterns that pick it all | 1.0 million | 0.3 s | 0.2 s |
| A million protected records, which are all kept | 2.0 million | 0.3 s | 0.3 s |
| That museum, with a chain of 100 protectors that each save the next (slow/worst_case.sh) | 3.0 million | about 6 s | 0.3 s |
| One that's built against the algorithm (slow/worst_case.sh) | 2.0 million | about 15 s | about 15 s |

More links make that last kind slower still: one with 11 million took 50 s to plan. The top of src/tracing.stet says how the rounds are kept cheap.

A long chain of protectors that each save the next is slow with `--keep-protected`, since the losses are worked out again for each step of it. Any number of chains side by side take as many steps as the longest. `apply` works them out once.
