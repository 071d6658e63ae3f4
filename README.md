# What Goes With This Record
`goes-with` is a command for museum curators who want to delete an old exhibition, but whose labels, photographs and loan notes are tangled with those of others. It prints a plan that shows exactly what the deletion would take with it, and gives a reason for each loss. Once you've read the plan, it can carry it out.

## The graph
The catalogue is a text file called a *graph*, which lists the records and the links between them. These lines are from examples/museum.txt:

    permanent collection
    collection shares nile-1998
    record nile-1998
    record nile-label
    nile-1998 owns nile-label

The file is UTF-8, and has one statement on each line, in any order. A name is one word, and a word that starts with `#` begins a comment.

| Line | Meaning |
|-|-|
| `record a` | This declares a record. Each is declared exactly once. |
| `permanent a` | This declares a record of the permanent collection. It goes only if you name it, and a plan that would take it otherwise is refused. |
| `a owns b` | If a goes, for any reason, so does b, whoever else owns or shares it. |
| `a shares b` | If a goes, so does b, unless b is still in reach. |
| `a protects b` | A plan that removes b is refused, unless it removes a too. |
| `a mentions b` | This neither keeps b nor takes it. If either goes, the link is cut. |

A record is *in reach* if owning and sharing links lead to it from a permanent record, through records that stay.

## Planning and applying a deletion
Run these from the top of the project. They build the program, copy the example, and plan to delete the exhibition `nile-1998`:

    stet build -o tmp/goes-with
    cp examples/museum.txt tmp/museum.txt
    tmp/goes-with plan tmp/museum.txt nile-1998 > tmp/nile.plan
    cat tmp/nile.plan

`plan GRAPH RECORD...` changes nothing, and prints this:

    remove nile-1998 (requested)
    remove nile-label (owned by nile-1998)
    remove barge-photo (shared by nile-1998, and out of reach)
    remove barge-negative (owned by barge-photo)
    unlink collection shares nile-1998
    unlink gold-2026 mentions nile-1998
    total: remove 4 of 10 records, and cut 2 links from those that stay

The exhibition also shares `mask-photo`, but that stays, since `gold-2026` still shares it. If you agree with the plan, apply it:

    tmp/goes-with apply tmp/museum.txt tmp/nile.plan

`apply GRAPH PLAN` takes the listed records and their links out of the graph file, and prints nothing. It plans again first, and changes nothing if the plan is out of date, as it is once it has been applied. Don't run it while another program has the graph open for writing, since what that writes afterward is lost.

A plan that's refused ends with what's in the way, and can't be applied. This one would remove a protected loan note:

    tmp/goes-with plan examples/museum.txt silk-road-2004

Both commands exit with 0 for success, 1 for a plan that's refused or out of date, and 2 for a mistake in the command or a file.

## Doing more

### Keeping some of the records
You can save a photograph from a deletion, and a protected loan note needn't block one:

    tmp/goes-with plan examples/museum.txt nile-1998 silk-road-2004 \
      --keep barge-photo --keep-protected --under collection

The plan reads:

    remove nile-1998 (requested)
    remove silk-road-2004 (requested)
    remove nile-label (owned by nile-1998)
    keep barge-photo (requested)
    keep robe-loan-note (protected by loan-register)
    unlink collection shares nile-1998
    unlink collection shares silk-road-2004
    unlink gold-2026 mentions nile-1998
    link collection shares barge-photo
    link collection shares robe-loan-note
    total: remove 3 of 10 records, and cut 3 links from those that stay

- `--keep RECORD` keeps that record, which you can't also name for deletion. Repeat the option for each record, because **`--keep a b` keeps `a` and deletes `b`**, even if `b` is permanent.
- `--keep-protected` also keeps each record that would otherwise go and that a survivor protects, even a survivor that only stays because something is kept. It doesn't keep the records that you name or pick, or those that only protect each other.
- `--under HOME` gives the record that will share each kept record that would be left out of reach. `apply` adds those links at the end of the graph. If a link is needed, the plan is refused unless HOME is given, stays and is in reach by the old links.

No owner or sharer takes a kept record, and it keeps others in reach as a permanent one does. What it owns still goes if another owner goes.

### Picking records by a pattern
`--match PATTERN` picks the records whose names fit, and deletes them. You can repeat it, and name records as well. Quote the pattern, so that the shell leaves it alone:

    tmp/goes-with plan examples/museum.txt --match 'nile-*'

That prints the first plan above, but `nile-1998` and `nile-label` each have the reason `(matches nile-*)`.

A pattern has to fit the whole name, byte for byte. `*` stands for any run of characters without a `/`, even an empty one, so `EXH-1962-*` fits `EXH-1962-5` but not `EXH-1962-5/label-3`. No other character is special. A pattern that fits no record is a mistake.

A picked record is listed once, with the first pattern that fits, or as `(requested)` if you also name it. `--keep` takes a record out of the match. A permanent record that fits refuses the plan, unless you also name it or keep it.

### When a plan is out of date
`apply` plans again from the plan's `requested` and `matches` lines, and keeps just the records that the plan does. It doesn't look for new matches. The plan is out of date in these cases:
1. The losses or the new links would now be different, or the plan would be refused, as it is if a picked record has become permanent.
2. A record on a plain `(requested)` line is now permanent. One that's permanent when you name it is listed as `(requested, permanent)`, and goes whether or not it still is.
3. It would cut a survivor's `owns` or `shares` link that isn't on an `unlink` line. A new `mentions` link is just cut, as is any link from a record that goes.

NOTES.md has the finer rules, such as what happens if a file changes during a run.

## What's proved
The compiler proves the statements in this section for every input. They cover the program's decisions. Which records go isn't proved but is checked on every run, and reading and printing are only tested, as the next two sections say.

These hold when you plan:
- The patterns pick exactly the records whose names fit, apart from those that you name or give to `--keep`. A pattern is a mistake just when it fits no record. A picked record's reason is the first pattern that fits it.
- A `*` never stands for a `/`, and a pattern without a `*` fits no name but itself.
- A plan is refused exactly when it would remove something that a surviving record protects, or a permanent record that you didn't name, or when a kept record needs a link and there's no home in reach.
- A plan cuts just the links from a record that stays to one that goes, and lists as kept just the records that it keeps.
- `plan` changes no file.

These hold when you apply a plan:
- `apply` checks the saved plan against the graph before it replaces the file. The check passes just when planning again gives the same losses and new links, and no refusal, and the plan lists each owning or sharing link that a survivor would lose, and has no permanent record on a plain `(requested)` line.
- The lines that it chooses to remove, from that same graph, are exactly those of the listed records and the links to and from them.
- No link that stays or is added has a removed record at either end, and no protection is cut unless its protector goes.
- It only succeeds once it has replaced the file, or found that there's nothing to change.
- It only copies text that it has kept in memory since the graph was read, or whose checksum is the same as it was then.
- It replaces the file only once the new one is on disk, and the old one's size, times, identity, mode and owner are as they were before the new one was begun. That's so through a symbolic link too.

## What's checked on every run
The searches for the losses and for what's in reach aren't proved. A proved audit looks at each plan, and the program stops before it prints or applies one that breaks any of these rules. src/rules.stet has their exact words. In the first five, a kept record counts as permanent for what's in reach.
- What you name or pick goes. So does all that's owned by a record that goes and isn't kept, and all that's shared by one and is out of reach.
- Nothing else goes: the losses are the fewest that meet that rule.
- Each loss is listed once, with a true reason. You named or picked it, or a loss higher up owns it, or one higher up shares it and the losses above it have already put it out of reach. So the reasons lead back to a record that you named or picked.
- A shared record stays while any reachable sharer remains, unless it or its owner is deleted.
- A record that was in reach either goes or is still in reach.
- The kept records are those that you give to `--keep`, and with `--keep-protected`, the fewest others that meet its rule. A protection can then only refuse a plan if it's of a record that you named or picked.
- No kept record goes. Unless the plan is refused, each is in reach once the new links are added.
- There's one new link from the home to each kept record that the remaining old links leave out of reach, and no other.

## What's only tested
- The searches find the right plan and the audit accepts it, so the program doesn't stop. The losses, the kept records and the new links are compared with a slow model on thousands of random graphs. So are the losses for every way to own and share among three records and a permanent one.
- The files are read correctly. That includes finding each line's record or link, each record's name and a saved plan's `requested`, `matches` and `unlink` lines, and refusing a link to an undeclared name.
- The plan and what's in its way are printed correctly and in order, and a `keep` line names the right protector. `apply` copies the chosen lines in order, and writes the new links after them. src/plain.tests is a plain version of the whole program, and the two have to print and save the same bytes, for tidy, untidy and damaged files.
- The names and options in your command reach the plan as you gave them, and the exit code is right.
- `apply` leaves alone a record that has come to fit a pattern.
- A plan that's cut short before its `total:` isn't accepted. The words after that aren't read.
- A kill, a power loss or a failing disk leaves the old graph file or the new one, and runs at the same time take turns.
- The new file has the old one's mode, even after a `chmod` during the run.
- A graph or a plan that's changed during a run isn't mixed with the old one, even if it keeps its size and its time is put back. For a graph, that's so even if only its bytes change. NOTES.md says which changes can't be noticed.

## Speed
Most plans for a million records take about half a second or less on four cores, and so does applying them. One core takes three to four times as long, and a busy machine can add half. Set `STET_CORES` to use fewer cores, which doesn't change the plan.

These times are for a catalogue of 4 million records and 10 million links (545 MB). slow/catalogue.py makes the graphs and times them, and test/million.py runs other shapes.

| Run | Lines in order | Shuffled | Memory |
|-|-:|-:|-:|
| `plan` one exhibition | 0.15 s | 0.18 s | 260 MB |
| `plan` a recent decade, which is refused | 0.25 s | 0.27 s | 370 MB |
| `plan` three old decades, a quarter of the records | 0.32 s | 0.45 s | 385 MB |
| `apply` that plan | 0.47 s | 0.57 s | 390 MB |
| `plan` the recent decade, keeping its 5,879 protected loan notes | 0.30 s | 0.38 s | 440 MB |

A large graph is read a piece at a time, and its text isn't kept in memory unless it comes from a pipe or changes during the run. Each pattern is tried on every name, so sixty patterns take 0.8 s in that catalogue.

Two kinds of graph are allowed to be slow, and slow/worst_case.sh runs one of each:
- A long chain of protectors that each save the next is slow to plan with `--keep-protected`, since the losses are worked out again for each step. A chain of 30,000 protectors took 21 s with no other records, and a chain of 100 among a million records takes about 6 s. Chains side by side take as many steps as the longest, and `apply` works the losses out just once.
- A graph that's built against the algorithm takes about 15 s to plan or apply, for a million records and 2 million links. One with 11 million links took 50 s to plan. The top of src/tracing.stet says why other graphs are quick.

## Reading the code
src/main.stet has both commands. Start with src/request.stet, which defines the words for what you ask for, and src/rules.stet, which states the rules. src/plan.stet makes a plan, src/staleness.stet decides whether a saved one is out of date, and src/applying.stet saves the graph. `stet prove` proves the claims, and `stet test --scripts` runs the tests.
