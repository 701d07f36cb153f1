# Reviews

## 2027-01-07, at 561ef65

**No bug was found.**

### Tried
- 1,721 generated graphs, each collected six times, against a model written for this review. The
  copy, the whole report, the map, a translation, the exit code and the count of ids that couldn't be
  kept all matched. They had up to 140,000 records, with ids that were dense, clustered, skewed or
  up against 2^64. The runs used 128K to 128M and 1 to 8 cores, with and without `--keep-missing`.
- A payload of 2^32 - 1 bytes at 128K, and a million records in 1 to 600 shuffled chains. No run
  took over 9 s.
- README.md's example cut at every byte, and with every byte changed. An object file that was cut,
  edited, extended or replaced during the run. Scratch writes that failed, and 60 signals.
- Six runs at once on one OUT, with and without one MAP. Pipes that stalled for 70 s, a full or
  closed output, and the commands piped into each other and themselves.
- Links, loops of links, folders, pipes and odd names as OUT and MAP. CR LF, a byte-order mark, and
  payloads that look like a listing.

### For the owner to decide
Each of these was seen, and could hurt a user. None breaks SPEC.md, README.md or NOTES.

1. **A kept id can be the very next one that the copy would give out.** Collect `1: 2 3`, `2:` and
   `9:` from root 1 with `--keep-missing`. The copy has records 1 and 2, and still refers to 3. Add
   an unrelated record as 3, and the next collection follows the reference there, and exits with 0.
   README.md warns of it. Does whatever adds records avoid the kept ids?
2. **`--keep-missing` doesn't keep every id, though its ticket says that it does.** `10: 20 2 99`
   and `20:`, from root 10, give `1: 2 0 99`. Standard error counts the lost id. This is the open
   question in NOTES.md.
3. **An old map outlives its copy.** Collect `1:`, `2: | a` and `3: | b` from roots 2 and 3 with
   `--map`, and then from root 3 to the same OUT without it. `translate` still turns 2 into 1, which
   is now `b`. Translating twice with one map is silent too: 3 becomes 2, and then 1.
4. **Roots or a listing that were cut short are taken as whole.** The root `20` cut to `2` keeps
   record 2 and drops record 20, with exit code 0. `pack` takes a last line of `10: 30 4`, with no
   newline. So `dump damaged.obj | pack` saves a sound file that lacks the later records, and only
   `dump` complains.
5. **`pack` doesn't keep a private database private.** Under umask 022, a file of mode 600 that goes
   through `dump | pack` comes out as 644. Only `collect` follows its input's mode.

The owner has already settled that there's no checksum. In README.md's example, one byte changed
from 30 to 20 drops the authors and keeps the abandoned list, with the same report.

## 2027-01-07, at b8ac4eb

**Two bugs were found, both in saving files.** None was found in what's kept or how it's renumbered.

### Bugs
Both begin with:

    printf '1:\n2: | a\n3: | b\n' > l.txt && collector pack l.txt l.obj
    echo 2 3 > roots

**1. If MAP's folder is moved during a run, the run deletes another collection's map, or can leave
the old map with its new copy.** Here a nightly job rotates its folder while the last run is still
going. The pipe only stands in for a long run.

    mkfifo slow && mkdir today
    collector collect l.obj slow today/o.obj --map today/o.map &
    sleep 1; mv today yesterday; mkdir today
    collector collect l.obj roots today/o.obj --map today/o.map
    echo 3 > slow; wait

- Right: the first run saves its pair in `yesterday`, so the second run's pair in `today` stays
  whole. Or the first run fails and changes nothing. README.md lets a map be absent only after a
  kill, a power cut or a disk failure.
- Seen: both runs exit with 0, with no warning, and **`today/o.map` is gone**. `yesterday` has the
  first run's pair. Turning a link `current` from `v1` to `v2`, during a run that saves in
  `current/`, deletes `v2/o.map` in the same way.

The same move breaks rule 10 of NOTES.md. Begin with the whole pair from `roots` in `today`, and
fail the second rename:

    strace -f -o /dev/null -e inject=renameat:error=EIO:when=2 \
      collector collect l.obj slow today/o.obj --map today/o.map &
    sleep 1; mv today old; echo 3 > slow; wait

- Right: `old` has no map, as when nothing is moved, or a map that belongs to its copy.
- Seen: exit code 2, and `old` has **the new copy beside the old map**. `translate` turns 2, which
  was `a`, into 1, which is `b`. A kill there, by `signal=KILL` in place of `error=EIO`, does the same.

**2. `collect` deletes its own object file, if that's what a killed run left beside OUT.** This is
minor, since the first run's input is still there. A run that's killed in its last sync leaves a
complete copy, which a user may try to check and save:

    strace -f -o /dev/null -e inject=fsync:signal=KILL collector collect l.obj roots o.obj
    collector roots .o.obj.*.saving~ > new-roots
    collector collect .o.obj.*.saving~ new-roots o.obj

- Right: it's collected or refused, and is still there. NOTES.md has the next run remove such a file,
  but its rule 6 says that the inputs are never changed.
- Seen: exit code 2, with "it has changed since it was read". **The input is gone**, and there's no
  `o.obj`.

### Tried
- Ten files of up to 20 million records, each at 128K to 64M on 1 to 8 cores. The copy, the map and
  the missing references matched a model written for this review. They had over 2^24 survivors, ids
  that were skewed or had one far outlier, a grid, chains with links back, and 20 million missing
  references. No run took over 30 s.
- A record with 540 million references, which is over 4 GB of them, at 128K. Ten million roots, and
  a translation of as many skewed ids.
- 844 runs with `--map`, with a failing system call, a low limit on files or memory, or an odd count
  of cores. With the folders left in place, none gave a wrong file or a mixed pair. Reads, syncs and
  renames that took 35 to 40 s were waited for.
- 400 files with awkward payloads through `dump | pack`, and odd lines in a listing.
- A terminal, a socket and non-blocking pipes as input, and non-blocking output. Names that are 255
  bytes long or aren't UTF-8, and odd values of `--memory`, `--scratch` and $TMPDIR.

### For the owner to decide
The five above are still open. These were seen too:

1. **A `chmod` of OUT during a run is undone.** An OUT of 644 that's made 600 while the run goes on
   is 644 again afterwards, with no warning. NOTES.md says so only of the object file's mode.
2. **Not every failure gives exit code 2.** A run that can't get memory or start a thread gives 101
   or 102, and can leave its unfinished files, as a kill does. So a script that tests just for 2
   goes on with the old copy. A 64 MB limit on address space did that at 128K, on 4 cores.
3. **README.md's figure for scratch room leaves out the roots.** Ten million records with skewed ids
   and no references, all of them roots, took 833 MB where it gives 400.
4. **A report that's redirected to OUT or MAP is lost.** `collect … --map m > m` exits as usual, and
   the map replaces the report, which had the only list of the missing ids.
