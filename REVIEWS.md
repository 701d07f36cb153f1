# Reviews

## 2027-01-07, at 561ef65

**No bug was found.**

### Tried
- 1,721 generated graphs, each collected six times, against a model written for this review. The
  copy, the whole report, the map, a translation, the exit code and the count of ids that couldn't be
  kept all matched. They had up to 140,000 records, with ids that were dense, clustered, skewed or
  up against 2^64. The runs used 128K to 128M and 1 to 8 cores, with and without `--keep-missing`.
- A payload of 2^32 - 1 bytes at 128K, and a million records in 1 to 600 shuffled chains. No run
  took over 9 s.
- README.md's example cut at every byte, and with every byte changed. An object file that was cut,
  edited, extended or replaced during the run. Scratch writes that failed, and 60 signals.
- Six runs at once on one OUT, with and without one MAP. Pipes that stalled for 70 s, a full or
  closed output, and the commands piped into each other and themselves.
- Links, loops of links, folders, pipes and odd names as OUT and MAP. CR LF, a byte-order mark, and
  payloads that look like a listing.

### For the owner to decide
Each of these was seen, and could hurt a user. None breaks SPEC.md, README.md or NOTES.

1. **A kept id can be the very next one that the copy would give out.** Collect `1: 2 3`, `2:` and
   `9:` from root 1 with `--keep-missing`. The copy has records 1 and 2, and still refers to 3. Add
   an unrelated record as 3, and the next collection follows the reference there, and exits with 0.
   README.md warns of it. Does whatever adds records avoid the kept ids?
2. **`--keep-missing` doesn't keep every id, though its ticket says that it does.** `10: 20 2 99`
   and `20:`, from root 10, give `1: 2 0 99`. Standard error counts the lost id. This is the open
   question in NOTES.md.
3. **An old map outlives its copy.** Collect `1:`, `2: | a` and `3: | b` from roots 2 and 3 with
   `--map`, and then from root 3 to the same OUT without it. `translate` still turns 2 into 1, which
   is now `b`. Translating twice with one map is silent too: 3 becomes 2, and then 1.
4. **Roots or a listing that were cut short are taken as whole.** The root `20` cut to `2` keeps
   record 2 and drops record 20, with exit code 0. `pack` takes a last line of `10: 30 4`, with no
   newline. So `dump damaged.obj | pack` saves a sound file that lacks the later records, and only
   `dump` complains.
5. **`pack` doesn't keep a private database private.** Under umask 022, a file of mode 600 that goes
   through `dump | pack` comes out as 644. Only `collect` follows its input's mode.

The owner has already settled that there's no checksum. In README.md's example, one byte changed
from 30 to 20 drops the authors and keeps the abandoned list, with the same report.
