// Writes a large file quickly. Each core can fill its own range, and the disk takes what has been
// written while the rest is still being made.
import io
import tasks
import ./spool { slack }

// Writes a range of a file in order. Its writes begin and end at multiples of its buffer's size
// where they can, since the system takes those much faster.
pub type Writer {
  file: read io.File,

  // The buffer stands for the file's bytes from `offset`, and has slack after its `size`. Those
  // from `first` up to `filled` are waiting.
  buffer: List<u8>,
  size: Size,
  offset: Size,
  first: Size,
  filled: Size,
}

pub fn Writer.new(file: io.File, start: Size, size: Size) -> Writer {
  require size >= slack

  first = start % size
  buffer = List.filled(size + slack, u8(0))
  Writer { file, buffer, size, offset: start - first, first, filled: first }
}

pub fn Writer.memory(self) -> Int { @buffer.size }

pub inline fn Writer.add_word(edit self, word: u64) {
  @buffer.store_le64(@filled, word)
  @filled += 8
  if @filled >= @size { @move_on() }
}

// Adds what `change` makes of each word in these bytes.
pub inline fn Writer.add_changed_words<E>(
  edit self,
  words: [u8],
  change: fn(u64) -> u64 fails E | io.Error,
) {
  var rest = words
  while rest.size >= 8 {
    size = min(rest.size, (@size - @filled).round_up(8))
    source = rest[..size]
    edit room = @buffer[@filled..@filled + size]
    var at: Size = 0
    while at + 8 <= size {
      room.store_le64(at, change(source.load_le64(at)))
      at += 8
    }

    rest = rest[size..]
    @filled += size
    if @filled >= @size { @move_on() }
  }
}

pub inline fn Writer.add(edit self, bytes: [u8]) {
  var rest = bytes
  while rest.size >= @size - @filled {
    room = @size - @filled
    @buffer[@filled..@size].copy_from(rest[..room])
    rest = rest[room..]
    @filled = @size
    @move_on()
  }

  @buffer[@filled..@filled + rest.size].copy_from(rest)
  @filled += rest.size
}

// After each this many bytes, a writer gives `streaming` the chance to begin a sync.
const yield_interval = 256 * 1024

fn Writer.move_on(edit self) {
  @file.write_at(@offset + @first, @buffer[@first..@size])
  @buffer.store_le64(0, @buffer.load_le64(@size))
  if (@offset + @size) / yield_interval > @offset / yield_interval { _ = tasks.yield_now() }
  @offset += @size
  @first = 0
  @filled -= @size
}

// Returns the offset at which the range ends.
pub fn Writer.finish(take self) -> Size {
  if @filled > @first { @file.write_at(@offset + @first, @buffer[@first..@filled]) }
  @offset + @filled
}

// A smaller file isn't worth syncing before it's complete.
const min_streamed_size = 8 << 20

type Progress { is_done: Bool = false }

fn Progress.finish(edit self) { @is_done = true }

fn Progress.is_finished(self) -> Bool { @is_done }

shared port Writing = Progress { finish, is_finished }

// Calls `write`, which fills the file to this size, and syncs it again and again meanwhile. So
// little is left for the last sync. A sync can only begin while `write` waits or yields.
pub fn streaming<R: Owned>(file: io.File, size: Size, write: fn() -> R fails io.Error) -> R {
  if size < min_streamed_size { return write() }

  // Space that's set aside is quicker to write and to sync. A write will say if there's none.
  _ = Disk.reserve(file.handle, 0, size)
  with Writing = Progress {} {
    tasks.all(
      () => {
        result = write()
        Writing.finish()
        result
      },
      () => while tasks.sleep(100us) is :woke and not Writing.is_finished() { file.sync() },
    ).0
  }
}
