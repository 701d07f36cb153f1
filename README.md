# collector

`collector` clears the abandoned records out of a database, even one that's far larger than memory.
It writes a clean copy, and never changes the original.

The database is a single file, called the **object file**, which is made of records.
- A **record** is one item, such as a paper or an author list. It has a number, which is its **id**,
  and some bytes of data, which are its **payload**.
- A **reference** is an id that one record holds in order to point to another, as a paper points to
  its author list. If no record has that id, we say that the record is **missing**.
- A **root** is the id of a record that you know is still in use.

A **collection** keeps the roots' records, and every record that can be reached from them by
following references. Those are the **survivors**, and the rest are dropped. In the copy, the
survivors keep their order but are numbered from 1, and the references are changed to match. You
choose how much memory it may use for this work, which is called the **allowance**.

Its central steps, such as sorting ids, renumbering them and dividing the allowance, are proved
correct. That they fit together into a right copy is only tested. The last section has the details.

## A first collection

Build the program in this folder, and put it on your path:

    stet build -o tmp/collector && PATH="$PWD/tmp:$PATH"

Then go to an empty folder, and make a small object file from a text **listing**. Each line gives a
record's id, its references and its payload.

    cat > library.txt <<'END'
    10: 30 40 | Aspirin after stroke
    20: | Abandoned author list
    30: | Okafor N, Lindqvist E
    40: 10 99 | Citations
    50: 50 20 | Abandoned abstract
    END
    collector pack library.txt library.obj

Collect it, with record 10 as the only root:

    echo 10 > roots.txt
    collector collect library.obj roots.txt clean.obj --memory 128K --rounds

That prints the report below. Each **round** follows the references one step further from the roots,
and a **block** is 4,096 bytes of a file.

    round 1: 1 new record; costs: seek 33, sweep 33; seek read 1 block
    round 2: 2 new records; costs: seek 33, sweep 33; seek read 1 block
    missing record 99: referred to by record 40 (now 3)
    records kept: 3 of 5
    missing references: 1
    rounds: 2
    blocks read: 4 (survey 1, marking 2, copy 1)

It also prints a line on standard error, which counts the use of its temporary **scratch** files:

    scratch blocks: 4 read, 3 written

**This run exits with 1**, because record 40 refers to record 99, which is missing. The copy is
saved all the same. Look at it:

    collector dump clean.obj

Records 20 and 50 are gone, the others have new ids, and the reference to 99 has become 0:

    root 1
    1: 2 3 | Aspirin after stroke
    2: | Okafor N, Lindqvist E
    3: 1 0 | Citations

## Exit codes

| Code | Meaning |
|-|-|
| 0 | The command succeeded. |
| 1 | `collect` saved its copy, or `translate` printed its answers, but some records were missing. |
| 2 | The command was refused or it failed, and standard error says why. |
| 101 or 102 | The run couldn't get memory or a thread. It may leave its unfinished files. |

**So a script should take any code above 1 for a failure.** After a failure, what `collect` or
`translate` has printed may stop early. It's still whole lines, unless the run was killed, ran out
of memory, or couldn't write to standard output.

## Everyday use

| Command | What it does |
|-|-|
| `collect OBJECTS ROOTS OUT` | Saves a clean copy of the object file OBJECTS as OUT. |
| `roots OBJECTS` | Prints the roots that an object file holds. |
| `translate MAP IDS` | Prints the new id for each old one. |
| `pack LISTING OUT` | Makes an object file from a listing. |
| `dump OBJECTS` | Prints an object file as a listing. |

### Collecting

ROOTS is a file of decimal ids with whitespace between them. A root or a reference whose record is
missing is reported, and by default becomes 0, which no record can have. OUT is replaced if it
exists, but it may not be an input. The copy holds the renumbered roots, in the order they were
given, and `roots OUT` prints them ready for the next run.

| Option | Default | What it's for |
|-|-|-|
| `-m`, `--memory SIZE` | 64M | Sets the allowance for working buffers, from 128K up. The process is larger: see Memory, below. |
| `--scratch DIR` | $TMPDIR, or /tmp | Puts the scratch files in this folder. |
| `--seek-cost N` | 32 | Says how many blocks could be read in the time of one seek. Try 300 for a spinning disk. |
| `--rounds` | | Prints each round's estimates and plan. |
| `--allow-empty` | | Saves the copy even if no record would be kept. |
| `--keep-missing` | | Keeps a missing record's id in place of 0, unless the copy reuses it. See Keeping missing ids, below. |
| `--map MAP` | | Also saves each record's old and new id. See Keeping outside ids working, below. |

If the object file has records and no root names one, as after a failed export or with another
database's roots, the run is refused unless you pass `--allow-empty`. It exits with 2, prints no
report, and leaves OUT as it was. One root that names a record is enough to go ahead. So roots that
were cut short before the run can't be told from a true list, and the records that only the lost
ones lead to are dropped. Check that the export succeeded before you collect.

Choose a real disk for the scratch files, with room for about 40 bytes a record, and 48 for each
reference in a survivor. Very unevenly spread ids have taken 75 a reference. That figure leaves out
the roots. Two million records with skewed ids, all of them roots, took 165 MB where it gives 80.

The report counts the blocks that were read from the object file. Scratch blocks depend on the
allowance and the cores, which is why they're counted on standard error. Every number is plain
digits.

A collection uses up to 8 cores, or 4 at the least allowance, and each reads its own part of the
file. Set `STET_CORES=1` for a disk that's slow to seek between them, or for the smallest process.

### Listings

`pack` reads a listing like the one above, and `dump` prints one. Any roots come first, on lines
such as `root 1`. A payload is percent-encoded, so a newline is `%0A` and a percent sign is `%25`.

**`pack` can't tell that a listing was cut short.** Piping a damaged file's `dump` into it can save
a sound file that lacks records, and only `dump` fails. So check `dump`'s exit code too.

### Keeping missing ids

With `--keep-missing`, a reference or a root whose record is missing keeps its old id, so the copy
still says which record was meant. In the example above, the last line of the dump becomes:

    3: 1 99 | Citations

Nothing else in the copy changes, and the report, the map and the exit code are the same as without
the option. A 0 stays 0. A later collection reports a kept id like any other that's missing, and
keeps it again only if that run has the option too.

**An id that's no larger than the number of records kept still becomes 0.** The copy has given it to
another record, and the reference would lead there. In the example, that goes for a missing 1, 2
or 3. The report gives each old id as usual, so save it if standard error has a line like this:

    missing references made 0, since the copy reuses their ids: 161

A kept id leads to whichever record is later added to the copy under that id. So don't give it to
any record but the one that was meant.

### Keeping outside ids working

A collection changes nearly every id. To follow those that other tables hold, without keeping their
records alive, save a map and translate them:

    collector collect library.obj roots.txt clean.obj --map clean.map
    echo 40 20 10 | collector translate clean.map /dev/stdin

The collection exits with 1 as before, and `translate` prints 3, 0 and 1, each on its own line.
After its counts, the map has a line for each record of the object file, with its old id and its new
one, or 0 if it was dropped:

    records kept: 3 of 5
    10 1
    20 0
    30 2
    40 3
    50 0

The copy, the report and the exit code are the same as without `--map`. MAP may not be OUT or an
input. A run without `--map` leaves any old map where it is, and that no longer belongs to the copy.

`translate MAP IDS` reads ids as `collect` reads ROOTS, and prints a line for each, in order and
with repeats. Either input may be a pipe, and both may be far larger than memory. It takes
`--memory` and `--scratch` as `collect` does, and uses one core. Ten million ids and as many records
have taken 300 to 600 MB of scratch room.

| The id | Gives | |
|-|-|-|
| A kept record's | its new id | |
| A dropped record's | 0 | |
| 0 | 0 | So one translation can be piped into the next. |
| Any other | 0 | Each is reported on standard error, as `missing record 99`, and the exit code is 1. |

Both inputs are checked in full before anything is printed. A bad id, or a map that `collect`
couldn't have written, is refused with exit code 2.

**Ids that were already translated, or that belong to another collection's map, can't be told from
the right ones.** They give another record's id or 0, and are reported only if the map doesn't list
them. So translate each table just once for each collection, in order, with that collection's map.

This updates the second column of a table that has tabs between its columns, and no heading:

    cut -f2 index.tsv > old-ids
    collector translate clean.map old-ids > new-ids &&
      test "$(wc -l < old-ids)" = "$(wc -l < new-ids)" &&
      awk -F'\t' -v OFS='\t' '{ getline $2 < "new-ids"; print }' index.tsv > new-index.tsv

Each row needs exactly one id there, so write 0 for none. A blank would get no answer and shift all
those after it, which is why the lines are counted.

## The fine points of saving

### Runs that stop, or overlap

Neither OUT nor MAP is replaced until both are complete and the report has been printed. Then the
old map is removed, the copy is named, and the new map is named last. So after a kill, a power cut
or a disk failure, MAP may be absent, beside either copy, but a map that's there belongs to the
copy. Collect again to get both. A second run that saves the same MAP waits for the first.

Until it's complete, a file is a **draft**, with a hidden name such as
`.o.obj.90d5f67ea9861295.saving~`. Messages call it an unfinished file. A run that's killed leaves
its drafts behind, and the next save to the same name removes them. If such a draft is one of their
inputs, `collect` and `pack` exit with 2 instead, and change nothing. Rename the input, or save
under another name.

### Modes

A new OUT gets the mode of any new file, less each permission for the group or for others that the
object file lacks. So under umask 022, 600 gives 600, 640 gives 640 and 444 gives 644. If OBJECTS is
a link, the mode is that of the file it leads to. The object file's group and ACL aren't copied. An
OUT that exists keeps its own mode. MAP follows OUT's rules for its mode and its name.

A new file from `pack` doesn't follow the listing's mode, and gets that of any new file. So a
private database that goes through `dump` and `pack` doesn't stay private.

A file that `collect` or `pack` saves also loses any permission that the file it replaces lacks once
the run has finished writing. So a `chmod 600` of OUT during a run lasts, with two limits. One that
comes later still, while the files are being named, may be missed. And until the run has finished
writing, the draft keeps the mode that it began with.

### Folders that move

A run saves in the folders where it began. If one is renamed meanwhile, or a link to it is turned,
the files still appear there, and nothing is saved in whichever folder now has its name. The
object file and the scratch folder have to keep their names until the survey ends, which is the
run's first pass over the file. Otherwise the run may exit with 2 and change nothing, and a folder
that has taken the scratch folder's name gets the scratch files.

If MAP's folder is moved during a run and OUT's isn't, a second run to the same names has a new MAP,
and doesn't wait. If it saves OUT before the first has finished writing, the first exits with 2, and
leaves that pair alone. Two such runs that name their copies at the same moment can still be missed,
so keep the pair in one folder if you rotate it.

### Redirected output

A command that prints is refused, before it writes anything, if standard output is a regular file
that's also one of its inputs, OUT or MAP. That saves an input from `>>`, but with `>` the shell has
already emptied it. Standard error isn't checked.

## The object file

Every number is unsigned and little-endian, and there's no padding.

| Part | Bytes |
|-|-|
| Header | `OBJECTS1`, the number of roots (8), the number of records (8) |
| Each root | its id (8) |
| Each record | its id (8), the number of references (4), the payload's size (4), an id for each reference (8), the payload |

The records' ids ascend, may have gaps, and are never 0.

There's no checksum, so only damage to the structure is noticed: a wrong header, a file that's too
short or too long for its counts and sizes, or ids that are 0 or out of order. Other damage goes
into the copy unnoticed:
- A changed payload is copied as it is.
- A reference that's changed to another record's id keeps that record, and may drop the right one.
  If it's changed to an id that no record has, it's reported, but only as a missing record.
- A record whose id is changed, and is still in order, is dropped unless something names its new id.
  References to its old id are reported as missing.
- Counts and sizes that are changed, but still add up, turn references into payload or the reverse.

## How it works

1. **Survey.** One sweep checks the file's structure, divides it into a part for each core, and
   lists each part's records in a sorted directory on disk, which also holds the visited marks.
2. **Marking.** In each round, every part spills the references that it finds, and sorts them into a
   run. The next merges the runs against the directories, and reads the references of the records
   that are new. Seeking is estimated at `requests × seek cost + blocks wanted`, and a sweep at
   `seek cost + all the blocks from the first wanted to the last`.
3. **Copy.** If a table of the new ids fits in the allowance, the cores share one. If not, each part
   splits its references by target until a table for each group fits, and deals the answers back
   in order. The parts are written side by side, and synced as they go.
4. **Map.** If one is asked for, it's written from the directories.

`translate` divides the map's old ids into a list of the kept and a list of the dropped. It
renumbers the ids against the first, as the copy does its references, and looks for the rest in the
second.

## Times

`bench/make_load.stet` writes a literature database of 13.5 million records in 4.6 GB, and
`bench/time.sh` times it. With the input in the system's cache, it took:

| Allowance | Time on 4 cores | Peak memory of the process | Time on 1 core | Peak memory |
|-|-|-|-|-|
| 128K | 4.8 s | 4.3 MB | 11.9 s | 3.0 MB |
| 4M | 3.4 s | 8.8 MB | 9.5 s | 4.2 MB |
| 64M | 3.3 s | 25.7 MB | 8.5 s | 13.4 MB |

On 4 cores, about 1.4 s of that is the eight sweeps that the report counts, and 1.1 s is the disk
taking the copy.

`--keep-missing` made no difference that could be told from noise.

A chain of a million records, which takes a million rounds, took 2 to 6 s, depending on its order.

`--map` added about 0.7 s on that database, for a map of 183 MB. Translating ten million ids in no
order, against a map of as many records, took 2.4 s at 128K if the ids were close together, and
5.3 s if they were spread over 64 bits. At 64M it took 2.1 s and 4.2 s.

## Memory

The allowance covers the working buffers that are in use. It doesn't cover freed memory, or the
empty part of the allocator's pages.

The program's code is 2.3 MB of the peaks above. The rest can be over the allowance too, because
each core's allocator keeps memory that the core has freed. For the same file at 4M, which is 4.2
MB:

| Cores | In use, if every core peaks at once | The process's anonymous memory, at its peak |
|-|-|-|
| 1 | 1.0 MB | 1.6 MB |
| 4 | 3.8 MB | 6.0 MB |
| 8 | 3.9 MB | 9.4 MB |

Stacks and the runtime are at most 0.6 MB of the difference, and the rest is freed heap. A build
with `--debug heap`, which counts what's in use on real threads, peaked at 3.7 MB on 8 cores. On
other files and 8 cores, anonymous memory has reached 14 MB at 4M, and 31 MB at 16M.

Below 4M, even the heap that's in use can be above the allowance, since small buffers lie in pages
that are partly empty. The most that was measured is 89 KB above 215 KB, on 7 cores, and 5 KB above
128K on one.

To measure what's in use for other files, name them `objects` and `roots`, build
`test/memory.stet`, and run it beside them with a number of bytes and a number of cores.

## What's proved, and what's only tested

A proof covers every input, while a test tries only some. No rule below is proved from end to end.
Under each are the steps that are proved, for every input on which the step ends without a failure,
and then the steps that are only tested. Two gaps are common to all the rules:
- It's only tested that the program takes each step, hands it the right input and uses its answer.
- The proofs suppose that a scratch file gives back what was written. That rests on the disk, and on
  the program reading the right places, which is only tested.

**No survivor is lost.**
- It's proved that a record reads back from its page of the directory as it was written. A search of
  the page finds any id from its starting place on, and never another id's record. It returns a
  record on the first visit only, and marks no other.
- It's proved that sorting a round's references gives each id once, in order, and no other, if none
  is above the file's last id. Merging the sorted runs does the same for the ids in a part's range.
  The check for skipping a part never misses an id in its range.
- It's only tested that the roots and the references are read, that every record is listed in a
  directory, and that the right page and starting place are chosen. So are saving and loading pages,
  visiting each merged id, and going on until nothing is new.

**No reference is redirected.**
- It's proved that, given the survivors' ids in order, the first becomes 1, the second 2, and so on,
  and any other id becomes 0. That holds for the shared table, if its range covers the survivors,
  and for renumbering on disk, if no id is above the file's last.
- It's proved that, given the number of records kept, the id that's chosen for a missing record is
  none of their new ids. Without `--keep-missing` it's 0. With it, it's the old id, or 0 if the copy
  reuses that.
- Listing and counting the survivors, choosing the table's range, and treating an id above the
  file's last as missing are only tested. So are matching each new id to its reference, writing the
  copy, and reporting the missing records.

**A translated id is the map's.**
- It's proved that taking in a map's line puts its old id in a list of the dropped if its new id
  is 0. Otherwise it goes in a list of the kept, at the position of its new id. Both lists stay in
  order.
- It's proved that looking an id up in such a list gives its position, or 0 just if it isn't there.
- Writing the map, reading both inputs, taking in every line, checking the map's counts and
  accepting every good map are only tested. So are looking in the right list, picking out the
  missing ids, and printing.

**A copy and its map are saved in a safe order.**
- It's proved that a save syncs twice and takes two steps to check modes. It then removes a file and
  takes a step to sync its folder, and then takes two steps to name files. Neither the removal nor a
  naming begins unless the steps before it have succeeded.
- Which file each step acts on is only tested. That is, the two new files are synced, the old map is
  removed, and the copy is named before the new map. It's also only tested that each change is
  durable before the next, and that runs take turns.

**The buffers fit in the allowance.**
- It's proved that the shares that are worked out for a number of cores, with any shared table, add
  up to no more than the allowance.
- It's proved that the buffers that a step counts, and the memory that it passes on, fit in what it
  was given. That covers the survey, marking, sorting, merging, renumbering, the copy, the map and
  `translate`.
- It's only tested that each core is given just its share, and that a step counts all its buffers.
  So is the memory for putting small rounds in the file's order, for reading ROOTS, and for small
  things such as open files. That a share is large enough for each step is checked at run time.

**The cheaper plan is chosen.**
- It's proved that, given the ranges of bytes that a round wants, an estimate counts each block that
  they touch once, and a request for each range that needs a new block. Its sweep runs from the
  first range to the last.
- It's proved that the costs follow the formulas above, and that the plan picked from them is never
  the dearer.
- It's only tested that a round wants the right bytes, follows the plan picked from its estimate,
  and reads just that plan's blocks.

**A new copy's mode is no more open to others than the object file's.**
- It's proved that the mode that's worked out for a new copy is 666, less just the permissions for
  the group and others that the object file's mode lacks.
- Reading that mode from the right file, creating the copy with it less the umask, keeping an old
  copy's mode, and taking off what that loses during the run are only tested. So is the rule that no
  file on the way is otherwise more open than the copy.

**These are tested too, and not proved.**
- The copy and the whole report match a plain version's, on generated graphs and 1 to 8 cores. The
  tests fail unless they reach every way of sorting and renumbering. They also try both sides of the
  edges between the ways, and between the numbers of cores.
- The copy and the report are the same at allowances from 128K to 1000G, even with a record that's
  larger than the allowance.
- The map and translations match the plain version's, at several allowances and on 1 to 8 cores. A
  translated id names the record in the copy that has the old one's payload.
- With `--keep-missing`, the copy matches the plain version's in every way of renumbering, and the
  report and the map don't change. Collecting that copy again gives the same copy with the option,
  and the usual one without it. The count of ids that couldn't be kept is tested by examples.
- Every number in the report is plain digits, whatever its size. Wherever `collect` or `translate`
  fails, it has printed only whole lines.
- The report's count of blocks is what was really read from the object file, on 1 to 8 cores. That's
  seen by watching the disk's calls, and by `strace` where it can run.
- What 1 to 8 cores could hold at the same time fits in the allowance, from 128K to 64M. Below 4M,
  this test lets each core have 8 KB more, since it also counts the empty part of the allocator's
  pages, and other files have taken 13 KB. Another runs the cores in turn with the heap limited, and
  allows nothing more.
- After a kill, a power cut or a failing disk, the output is the old file or the whole copy, and the
  input is unchanged. A map that's there is that copy's, even if two runs save it at once. After a
  power cut, that needs a disk that can sync its folders.
- Without `--allow-empty`, an object file that has records never gives a copy that has none. That's
  also checked on every run. Only a run that would keep nothing is refused for it.
- Whenever a folder is moved or a link is turned, a run saves durably where it began, and leaves the
  other folder's files as they were.
- However OUT and MAP are spelled or linked, they never replace an input or each other. An input
  that a killed run left is never removed.
- A command that prints is refused just if standard output is a file that it reads or saves.
- An object file whose structure is damaged is refused. So is any input whose size or time changes
  during the run.

Indexes and arithmetic that aren't proved safe are checked at run time. So is that each part writes
just the bytes that it counted, and uses up just its trail.

### Running the checks

    stet prove --thorough
    stet test --thorough --scripts

A module's tests are beside it in `src/`. Those in `test/commands/` run whole commands on a
simulated machine, with a file for each subject, and the scripts in `test/` use the real one. The
plain version is `test/model.stet`, which shares no code with the program.
