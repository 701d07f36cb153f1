# collector

Removes the records that nothing leads to from an object file that's far larger than memory, and
writes a renumbered copy of the rest.

    stet build -o tmp/collector && PATH="$PWD/tmp:$PATH"

Try it in an empty folder:

    cat > library.txt <<'END'
    10: 30 40 | Aspirin after stroke
    20: | Abandoned author list
    30: | Okafor N, Lindqvist E
    40: 10 99 | Citations
    50: 50 20 | Abandoned abstract
    END
    collector pack library.txt library.obj
    echo 10 > roots.txt
    collector collect library.obj roots.txt clean.obj --memory 128K --rounds
    collector dump clean.obj

`collect` prints this report, and `dump` shows the copy:

    round 1: 1 new record; costs: seek 33, sweep 33; seek read 1 block
    round 2: 2 new records; costs: seek 33, sweep 33; seek read 1 block
    missing record 99: referred to by record 40 (now 3)
    records kept: 3 of 5
    missing references: 1
    rounds: 2
    blocks read: 4 (survey 1, marking 2, copy 1)

    root 1
    1: 2 3 | Aspirin after stroke
    2: | Okafor N, Lindqvist E
    3: 1 0 | Citations

## Commands

`collect OBJECTS ROOTS OUT` takes the roots as decimal ids with whitespace between them. The
survivors keep their order, and are numbered from 1. A root or a reference whose record is missing is
reported and becomes 0, which no record can have. The copy holds the renumbered roots, in the order
they were given, and `roots OUT` prints them ready for the next run.

| Option | Default | |
|-|-|-|
| `-m`, `--memory SIZE` | 64M | The allowance for working buffers, from 128K up. The program itself takes about 1 MB more. |
| `--scratch DIR` | $TMPDIR, or /tmp | Choose a real disk, with room for 40 bytes a record and 48 a live reference. |
| `--seek-cost N` | 32 | How many blocks could be read in the time of one seek. Try 300 for a spinning disk. |
| `--rounds` | | Print each round's estimates and plan. |

The exit code is 0 for a clean copy, 1 for a copy that has missing references, and 2 for a failure.
A block is 4,096 bytes. The report counts those read from the object file. Scratch blocks depend on
the allowance, so they're counted on standard error.

`pack LISTING OUT` and `dump OBJECTS` convert from and to the text above, in which a payload is
percent-encoded.

## The object file

Every number is unsigned and little-endian, and there's no padding.

| Part | Bytes |
|-|-|
| Header | `OBJECTS1`, the number of roots (8), the number of records (8) |
| Each root | its id (8) |
| Each record | its id (8), the number of references (4), the payload's size (4), an id for each reference (8), the payload |

The records' ids ascend, may have gaps, and are never 0.

## How it works

1. **Survey.** One sweep checks the file's structure, and lists its records in a sorted directory on
   disk, which also holds the visited marks.
2. **Marking.** Each round spills the references that it finds into sorted runs. The next merges
   them against the directory, and reads the references of the records that are new. Seeking is
   estimated at `requests × seek cost + blocks wanted`, and a sweep at `seek cost + all the blocks
   from the first wanted to the last`.
3. **Copy.** The references are sorted by target, renumbered in one pass over the directory, sorted
   back, and written with their records.

A random graph of 50 million records in 7.6 GB, with the files in the system's cache, took:

| Allowance | Time | Peak memory of the process |
|-|-|-|
| 128K | 105 s | 0.9 MB |
| 4M | 64 s | 4.6 MB |
| 64M | 56 s | 65.1 MB |

A chain of a million records, which takes a million rounds, took 4 s.

## What's proved, and what's tested

Proved, for every input:
- The shares that the allowance is divided into add up to no more than it, and the layouts of a
  sorter and of the directory's pages fit their shares. That each buffer is then made at the size of
  its share is only tested, by running with the heap limited to the allowance.
- The estimates follow the formulas above, and the plan that's chosen from them never has the higher
  one. That the counts in them are right, and that a round reads just those blocks, is only tested.
- A search of a directory page never answers with another id's record, and never misses an id in a
  sorted page. Finding the right page, and the renumbering, are only tested.

Only tested:
- The copy and the list of missing records match a plain version's, on generated graphs.
- The copy and the report are the same at allowances from 128K to 1000G, even with a record that's
  larger than the allowance.
- After a kill, a power cut or a failing disk, the output is the old file or the whole copy, and the
  input is unchanged.
- A file whose structure is damaged, or that changes during the run, is refused.

Indexes and arithmetic that aren't proved safe are checked at run time.
