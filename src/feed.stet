// The export as a stream of bytes, from a file or a pipe, with a fingerprint of what has been read.
import io
import system
import ./checkpoint { Checkpoint, Fingerprint }
import ./hasher { Hasher, is_fingerprint_of, is_fingerprint_of_start }
import ./records { Layout }
import ./refusal { Refusal }

pub data Unreadable { cause: io.Error }

pub type Feed {
  pub readonly stat: io.Stat?,  // This is none if standard input isn't a file.
  reader: io.Reader,
  hasher: Hasher = Hasher(),
  pub readonly has_ended: Bool = false,
}
  claim @reader.end == system.no_limit

// Returns true if every read so far has agreed with an export that holds `contents`.
pub spec fn Feed.holds(self, contents: [u8]) -> Bool { io.holds(@name(), contents) }

pub spec fn Feed.name(self) -> Str { @reader.name }

pub spec fn Feed.is_file(self) -> Bool { @reader.size() is not none }

pub spec fn Feed.is_unread(self) -> Bool {
  @position() == 0 and @pending().is_empty() and @hasher.added.is_empty() and not @has_ended
}

// Returns true if what's pending, the fingerprint and `has_ended` are all right for an export that
// holds `contents`.
pub spec fn Feed.is_reading(self, contents: [u8]) -> Bool {
  end = @position() + @pending().size
  end <= contents.size
    and @pending() == contents[@position()..end]
    and @hasher.added == contents[..end]
    and if @has_ended { end == contents.size }
}

// With no path, this reads standard input.
pub fn open(path: Path?) -> Feed {
  claim if succeeds { result.is_unread() }

  {
    opened: io.File? = if path is some(named) { io.open(named) } else { io.open_stdin() }
    file = take opened else return Feed { stat: none, reader: io.stdin() }
    stat = file.stat()
    reader = file.into_reader()

    // A reader that fails to look at its file takes it for a pipe, which can't be checked ahead.
    if stat.kind is :file and stat.size > 0 and reader.size() is none {
      fail io.Error { path: reader.name, reason: :other }
    }

    Feed { stat, reader }
  } catch cause {
    fail Unreadable { cause }
  }
}

// The bytes that have been read, and not yet skipped.
pub fn Feed.pending(self) -> [u8] { @reader.buffered() }

pub fn Feed.position(self) -> Size { @reader.position() }

pub fn Feed.seen(self) -> Fingerprint { @hasher.fingerprint() }

pub fn Feed.skip(edit self, count: Size) { @reader.skip(count) }

pub fn Feed.read_more(edit self) {
  claim @name() == (old self).name() and @position() == (old self).position()
  claim every contents: List<u8> {
    if succeeds and @holds(contents) and (old self).is_reading(contents) { @is_reading(contents) }
  }

  @has_ended = @read_ahead()
  @hash_pending()
}

// Asks for twice what's pending, so that a very long record is scanned only a few times. Returns
// true if the export ends before that.
fn Feed.read_ahead(edit self) -> Bool {
  wanted = 2 * @pending().size + 1
  @fill(wanted) < wanted
}

// Returns true if the export has nothing past its first `size` bytes, which have been read.
pub fn Feed.ends_at(edit self, size: Size) -> Bool {
  claim @name() == (old self).name() and @position() == (old self).position()
  claim every contents: List<u8> {
    if succeeds and @holds(contents) and (old self).is_reading(contents) {
      @is_reading(contents)
        and if result { contents.size == size } else { contents.size > size or @seen().size < size }
    }
  }

  if @hasher.size == size and not @has_ended { @read_more() }
  @hasher.size == size
}

// Takes the next line with its ending, or returns none if the export ends before the line does.
pub fn Feed.read_line(edit self) -> List<u8>? {
  proved require @is_unread()
  claim @name() == (old self).name()
  claim if succeeds and result is some(line) { @position() == line.size }
  claim every contents: List<u8> {
    if succeeds and @holds(contents) {
      @is_reading(contents)
        and if contents.find('\n') is some(end) {
          result == contents[..end + 1] and @position() == end + 1
        } else {
          result is none
        }
    }
  }

  loop {
    invariant @name() == (old self).name() and @position() == 0
    invariant every contents: List<u8> {
      if @holds(contents) { @is_reading(contents) }
    }

    if @pending().find('\n') is some(end) {
      line = copy @pending()[..end + 1]
      @skip(line.size)
      return line
    }

    if @has_ended { return none }
    @read_more()
  }
}

// Moves from the export's start to the checkpoint's next record. It fails unless the export begins
// with all that the earlier runs had seen.
pub fn Feed.catch_up(edit self, saved: Checkpoint) {
  proved require @is_unread()
  claim @name() == (old self).name()
  claim every contents: List<u8> {
    if @holds(contents) and not fails Unreadable(_) {
      succeeds == is_fingerprint_of_start(saved.seen, contents)
        and if succeeds { @is_reading(contents) and @position() == saved.position }
    }
  }

  while @position() < saved.position {
    invariant @name() == (old self).name()
    invariant @position() <= saved.position and not @has_ended
    invariant every contents: List<u8> {
      if @holds(contents) {
        @position() <= contents.size and @hasher.added == contents[..@position()]
      }
    }

    step = min(@fill(1), saved.position - @position())
    if step == 0 { fail Refusal.export_changed }
    @hash_up_to(@position() + step)
    @skip(step)
  }

  ahead = saved.seen.size - saved.position
  if @fill(ahead) < ahead { fail Refusal.export_changed }
  @hash_up_to(saved.seen.size)
  if @seen() != saved.seen { fail Refusal.export_changed }
  @hash_pending()
}

// Returns the bytes that a checkpoint had seen past its position, once this has caught up with it.
pub fn Feed.seen_past(self, saved: Checkpoint) -> [u8] {
  @pending()[..saved.seen.size - saved.position]
}

// Returns the fingerprint of a whole file, by reading on to its end and then coming back. Returns
// none for a pipe, which can't be read twice.
pub fn Feed.survey(edit self) -> Fingerprint? {
  claim @name() == (old self).name()
  claim if succeeds {
    (result is not none) == (old self).is_file() and @position() == (old self).position()
  }

  claim every contents: List<u8> {
    if succeeds and @holds(contents) and (old self).is_reading(contents) {
      @is_reading(contents) and if result is some(whole) { is_fingerprint_of(whole, contents) }
    }
  }

  if @reader.size() is none { return none }
  start = @position()
  hashed = copy @pending()
  var ahead = copy @hasher
  @skip(hashed.size)
  while @fill(1) > 0 {
    invariant @name() == (old self).name()
    invariant every contents: List<u8> {
      if @holds(contents) and (old self).is_reading(contents) {
        @position() <= contents.size and ahead.added == contents[..@position()]
      }
    }

    ahead.add(@pending())
    @skip(@pending().size)
  }

  @go_back(start, hashed)
  ahead.fingerprint()
}

// Returns how many records a file has left, by reading on to its end and then coming back. Returns
// none for a pipe.
pub fn Feed.count_ahead(edit self, layout: Layout) -> Size? {
  claim @name() == (old self).name() and if succeeds { @position() == (old self).position() }
  claim every contents: List<u8> {
    if succeeds and @holds(contents) and (old self).is_reading(contents) { @is_reading(contents) }
  }

  if @reader.size() is none { return none }
  start = @position()
  hashed = copy @pending()
  var count: Size = 0, is_all = false
  loop {
    if records.next(@pending(), is_all, layout) is some(record) {
      count += 1
      @skip(record.bytes.size)
    } else if is_all {
      break
    } else {
      is_all = @read_ahead()
    }
  }

  @go_back(start, hashed)
  count
}

// Returns to `start`, where `hashed` was pending.
fn Feed.go_back(edit self, start: Size, hashed: [u8]) {
  is_back = @reader.seek(start) catch cause { fail Unreadable { cause } }
  _ = @fill(hashed.size)

  // These bytes won't be hashed again, so a change to them has to be noticed here.
  if not is_back or not @pending().starts_with(hashed) { fail Refusal.export_changed_late }
  @hash_pending()
}

// Fails if the export can already be told from `expected`. The unread part of a pipe can't.
pub fn Feed.compare_whole(edit self, expected: Fingerprint) {
  claim @name() == (old self).name() and if succeeds { @position() == (old self).position() }
  claim every contents: List<u8> {
    if succeeds and @holds(contents) and (old self).is_reading(contents) {
      @is_reading(contents) and if (old self).is_file() { is_fingerprint_of(expected, contents) }
    }
  }

  // The same export is never called changed.
  claim every contents: List<u8> {
    if @holds(contents) and (old self).is_reading(contents) and fails Refusal.export_changed {
      not is_fingerprint_of(expected, contents)
    }
  }

  if @survey() is some(whole) {
    if whole != expected { fail Refusal.export_changed }
  } else if @hasher.size >= expected.size {
    @read_more()
    if @seen() != expected { fail Refusal.export_changed }
  }
}

fn Feed.hash_pending(edit self) { @hash_up_to(@position() + @pending().size) }

fn Feed.hash_up_to(edit self, end: Size) {
  start = @position()
  @hasher.add(@reader.buffered()[@hasher.size - start..end - start])
}

fn Feed.fill(edit self, count: Int) -> Int {
  @reader.fill(count) catch cause { fail Unreadable { cause } }
}
