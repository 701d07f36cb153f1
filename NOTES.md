# Notes

## Open questions
- Should a run also follow its object file and its scratch folder when they move? Only OUT and MAP
  do. Until the survey ends, the other two are found by name. So if either has gone by then, the run
  exits with 2 and changes nothing, and a folder that has taken the scratch folder's name gets the
  nameless scratch files.

## Rules that must always hold
1. Every record that the roots lead to is in the copy, with its payload, and no other record is.
2. A reference or a root leads to the same record in the copy as it did before. If that record is
   missing, it's reported, and leads to no record at all, with or without `--keep-missing`.
3. In `collect` and `translate`, the working buffers that are in use never add up to more than the
   allowance. The owner has settled that it doesn't cover freed memory, or the empty part of the
   allocator's pages.
4. The copy, the report, the map and translations are byte for byte the same at any workable
   allowance, on any number of cores.
5. Each round uses the reading plan with the lower estimated cost, and the count of blocks is true.
6. A run never changes or removes its inputs, or another collection's files. One that fails never
   leaves part of a copy or a map.
7. Without `--allow-empty`, an object file that has records never gives a copy that has none.
8. A new copy's mode gives the group and others no permission that the object file's denies them.
   No saved file has a permission that the file it replaces lacks once the run has finished
   writing. But for that, the unfinished file beside OUT is never more open than the finished one
   will be. The same goes for a map.
9. An id that `translate` prints names the same record in the copy as the old id did in the object
   file. It's 0 just if the copy has no such record.
10. However a run with `--map` ends, it never leaves its new map with the old copy, or the old map
    with its new copy, even if its folders move.
11. A copy made with `--keep-missing` differs from one made without it only in references and roots
    whose records are missing. The report, the map and the exit code don't differ.
12. After a failure, what `collect` or `translate` has printed is whole lines, unless it was killed,
    ran out of memory, or couldn't write to standard output.

## Other rules
- The owner has settled that a missing record doesn't stop the copy, and the exit code is 1. The
  reference or root becomes 0. With `--keep-missing` it keeps its old id, if that's above the number
  of records kept. Standard error counts those that couldn't, apart from any that were 0 already.
- The owner has settled that 0 is right for a missing id that the copy gives to another record, and
  that the new ids stay as they are.
- The owner has settled that the format stays as README.md gives it, with no checksum.
- The owner has settled that the rule on permissions covers modes alone. A group or an ACL isn't
  copied.
- `collect` uses only the roots in ROOTS. Any that the object file holds are replaced.
- A root that's given twice is kept twice.
- Each reference to a missing record gets its own line, in the order of the copy. One in a record
  that's dropped isn't reported. A 0 from an earlier run is reported again, as missing record 0.
- Damage to the file's structure stops the run, even if it's in a record that would be dropped.
- The object file must be a regular file. ROOTS, a listing and both inputs of `translate` may be
  pipes.
- OUT is replaced if it exists, but may not be an input or end in a slash. It appears only after the
  whole report has been printed. After exit code 2 it's as it was, unless the disk failed while the
  whole copy was being given its name.
- MAP follows OUT's rules for its mode, its unfinished file and its names, and may not be OUT.
  Neither is replaced until both are complete and the report has been printed. After a kill, a power
  cut or a disk failure while they're being named, MAP may be absent.
- A run with `--map` is refused if OUT's folder moves just as the run is opening it and MAP's. So is
  one whose OUT has been saved by another run, if MAP's folder has moved and OUT's hasn't.
- Runs that save the same MAP take turns, or one's map could end up with the other's copy. The later
  one says on standard error that it's waiting.
- `translate` checks all of MAP, and then all of IDS, before it prints anything. It takes only a map
  that `collect` could have written, so it refuses CR LF, blank lines and leading zeros there.
- `translate` prints all its answers, and then reports the missing ids. If either can't be written,
  the exit code is 2.
- A new copy's mode follows the one that the object file has when the run opens it. A `chmod` of the
  object file during the run doesn't reach the copy.
- A run that's killed leaves a hidden, unfinished file beside OUT, which the next run removes, unless
  it's that run's input.
- An input that's any of the unfinished files for OUT or MAP is refused, even one from a second run
  at once, which a save doesn't always remove. A hard link to one by another name is read as usual.
- Standard output is found through /dev/stdout. Where that can't be followed, it isn't checked.
- `collect` opens both inputs, and `pack` its listing, before looking at OUT or waiting for a turn.
- When the estimates tie, the round seeks. A record that has no references isn't read in marking.
- Every command refuses an input that changes while it runs, even ROOTS after it has been read. A
  change is seen by the file's size and time, so one that keeps both isn't.
- An object file that another replaces during the survey is refused too.
- K, M and G are powers of 1,024.
- The allowance is for `collect` and `translate`. `pack` holds one whole line of its listing in
  memory, and needs about three times that line's size.
- `dump` may print some records before it finds damage or a change, and `roots` checks only the
  header. `translate` prints before it finds a change only if that comes while it's printing.
