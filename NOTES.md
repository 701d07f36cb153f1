# Notes

## Rules that must always hold
1. Every record that the roots lead to is in the copy, with its payload, and no other record is.
2. A reference or a root leads to the same record in the copy as it did before. If that record is
   missing, it's reported, and leads to no record at all. `--keep-missing` changes only what the
   copy holds for those, and never the report, the map or the exit code.
3. An id that `translate` prints names the same record in the copy as the old id did in the object
   file. It's 0 just if the copy has no such record.
4. Without `--allow-empty`, an object file that has records never gives a copy that has none.
5. In `collect` and `translate`, the working buffers that are in use never add up to more than the
   allowance.
6. The copy, the report, the map and translations are byte for byte the same at any workable
   allowance, on any number of cores.
7. Each round uses the reading plan with the lower estimated cost, and the count of blocks is true.
8. A run never changes or removes its inputs, or another collection's files.
9. However a run ends, and even if its folders move, OUT and MAP never hold part of a file. Nor does
   a run with `--map` leave its new map with the old copy, or the old map with its new copy.
10. The mode of a new copy or map gives the group and others no permission that the object file's
    denies them. No saved file has a permission that the file it replaces lacks once the run has
    finished writing. But for that, a draft is never more open than the saved file will be.
11. After a failure, what `collect` or `translate` has printed is whole lines, unless it was killed,
    ran out of memory, or couldn't write to standard output.

## Other rules
These are the ones that neither SPEC.md nor README.md gives.

### Collecting
- `collect` uses only the roots in ROOTS, and keeps any repeats. They replace those that the object
  file holds.
- Each reference to a missing record gets its own line, in the order of the copy. One in a record
  that's dropped isn't reported.
- A 0 from an earlier run is reported again, as missing record 0. It isn't counted among the ids
  that `--keep-missing` couldn't keep.
- When the estimates tie, the round seeks. A record that has no references isn't read in marking.

### Inputs
- The object file must be a regular file. ROOTS and a listing may be pipes.
- Damage to the file's structure stops the run, even if it's in a record that would be dropped.
  `roots` checks only the header.
- Every command refuses an input that changes while it runs, even ROOTS after it has been read, and
  an object file that another replaces during the survey. A change is seen by the file's size and
  time, so one that keeps both isn't.
- `dump` may print some records before it finds damage or a change. `translate` prints before it
  finds a change only if that comes while it's printing.
- `translate` checks MAP before IDS, and refuses CR LF, blank lines and leading zeros in a map.
- `collect` opens both inputs, and `pack` its listing, before looking at OUT or waiting for a turn.

### Saving and printing
- OUT may not end in a slash. It appears only after the whole report has been printed. After exit
  code 2 it's as it was, unless the disk failed while the whole copy was being given its name.
- A new copy's mode follows the one that the object file has when the run opens it, and not a later
  `chmod`.
- A run with `--map` is refused if OUT's folder moves just as the run is opening it and MAP's.
- A run that waits for its turn at MAP says so on standard error.
- The draft of another run that's saving OUT or MAP is refused as an input, just as a killed run's
  is. A hard link to a draft by another name is read as usual.
- Standard output is found through /dev/stdout. Where that can't be followed, it isn't checked.
- `translate` prints all its answers, and then reports the missing ids. If either can't be written,
  the exit code is 2.

### Memory
- K, M and G are powers of 1,024.
- `pack` has no allowance. It holds one whole line of its listing in memory, and needs about three
  times that line's size.
