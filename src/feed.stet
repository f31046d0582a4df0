// The export as a stream of bytes, from a file or a pipe, with a fingerprint of what has been read.
import io
import xxh
import ./checkpoint { Checkpoint, Fingerprint }
import ./refusal { Refusal }

pub data Unreadable { cause: io.Error }

pub type Feed {
  pub readonly stat: io.Stat?,  // This is none if standard input isn't a file.
  reader: io.Reader,
  hash: xxh.Xxh64 = xxh.Xxh64.new(),
  hashed_size: Size = 0,
  pub readonly has_ended: Bool = false,
}

// With no path, this reads standard input.
pub fn open(path: Path?) -> Feed {
  {
    opened: io.File? = if path is some(named) { io.open(named) } else { io.open_stdin() }
    file = take opened else return Feed { stat: none, reader: io.stdin() }
    Feed { stat: file.stat(), reader: file.into_reader() }
  } catch cause {
    fail Unreadable { cause }
  }
}

// The bytes that have been read, and not yet skipped.
pub fn Feed.pending(self) -> [u8] { @reader.buffered() }

pub fn Feed.position(self) -> Size { @reader.position() }

pub fn Feed.seen(self) -> Fingerprint { Fingerprint { size: @hashed_size, hash: @hash.digest() } }

pub fn Feed.skip(edit self, count: Size) { @reader.skip(count) }

// Asks for twice what's pending, so that a very long record is scanned only a few times.
pub fn Feed.read_more(edit self) {
  wanted = 2 * @pending().size + 1
  @has_ended = @fill(wanted) < wanted
  @hash_pending()
}

// Takes the next line with its ending, or returns none if the export ends before the line does.
pub fn Feed.read_line(edit self) -> List<u8>? {
  loop {
    if @pending().find('\n') is some(end) {
      line = copy @pending()[..end + 1]
      @skip(line.size)
      return line
    }

    if @has_ended { return none }
    @read_more()
  }
}

// Moves from the export's start to the checkpoint's next record. It fails unless the export begins
// with all that the earlier runs had seen.
pub fn Feed.catch_up(edit self, saved: Checkpoint) {
  while @position() < saved.position {
    step = min(@fill(1), saved.position - @position())
    if step == 0 { fail Refusal.export_changed }
    @hash_up_to(@position() + step)
    @skip(step)
  }

  ahead = saved.seen.size - saved.position
  if @fill(ahead) < ahead { fail Refusal.export_changed }
  @hash_up_to(saved.seen.size)
  if @seen() != saved.seen { fail Refusal.export_changed }
  @hash_pending()
}

// Returns the fingerprint of a whole file, by reading on to its end and then coming back. Returns
// none for a pipe, which can't be read twice.
pub fn Feed.survey(edit self) -> Fingerprint? {
  if @reader.size() is none { return none }
  (start, pending_size) = (@position(), @pending().size)
  var hash = copy @hash
  @skip(pending_size)
  while @fill(1) > 0 {
    hash.add(@pending())
    @skip(@pending().size)
  }

  whole = Fingerprint { size: @position(), hash: hash.digest() }
  is_back = @reader.seek(start) catch cause { fail Unreadable { cause } }
  if not is_back or @fill(pending_size) < pending_size { fail Refusal.export_changed_late }
  @hash_pending()
  whole
}

// Fails if the export can already be told from `expected`. The unread part of a pipe can't.
pub fn Feed.compare_whole(edit self, expected: Fingerprint) {
  if @survey() is some(whole) {
    if whole != expected { fail Refusal.export_changed }
  } else if @hashed_size >= expected.size {
    @read_more()
    if @seen() != expected { fail Refusal.export_changed }
  }
}

fn Feed.hash_pending(edit self) { @hash_up_to(@position() + @pending().size) }

fn Feed.hash_up_to(edit self, end: Size) {
  start = @position()
  @hash.add(@reader.buffered()[@hashed_size - start..end - start])
  @hashed_size = end
}

fn Feed.fill(edit self, count: Int) -> Int {
  @reader.fill(count) catch cause { fail Unreadable { cause } }
}
