// Sorts records by site in memory. Writing a batch then opens each site's file just once, so one
// open file is enough however the sites are interleaved.
import ./checkpoint { Checkpoint }
import ./expected { Export }
import ./records { Layout, Record }
import ./register { Register, key_of, trimmed }
import ./sites { Target }
import ./tally { Tally }

pub const rejects_header = "line,reason,record\n"

pub table Reason   | text: Str {
  unclosed_quote   | "unclosed quote"
  repeated_header  | "repeated header"
  missing_site     | "missing site code"
  wrong_cell_count | "wrong number of cells"
  unsafe_site      | "unsafe site code"
  unknown_site     | "unknown site code"
}

pub type Batch {
  pub readonly by_site: Map<sites.Name, List<u8>> = Map(),
  pub readonly rejects: List<u8> = [],
  pub readonly size: Size = 0,  // The bytes in all of the above.
}

pub fn Batch.new() -> Batch { Batch {} }

// The rejects file is made even if there are none.
pub spec fn Batch.has(self, target: Target) -> Bool {
  if target is :site(name) { @by_site.has(name) } else { true }
}

pub spec fn Batch.bytes_for(self, target: Target) -> [u8] {
  match target {
    :rejects => @rejects
    :site(name) => @by_site.get(name) else []
  }
}

// Adds the record to its site's bytes, or else to the rejects, in which case it returns the reason.
// With a register, it tallies the site or the unknown code.
pub fn Batch.add(
  edit self,
  record: Record,
  layout: Layout,
  register: Register?,
  line_number: Int,
  edit tally: Tally,
) -> Reason? {
  // A record is filed just if it has a site and the header's width, and isn't the header.
  claim (result is none)
    == (record.site_cell is some(cell)
      and expected.has_site(cell, register)
      and record.cell_count == layout.cell_count
      and not layout.is_header(record))

  // An accepted record goes after its own site's earlier records, and nowhere else.
  claim every name: sites.Name {
    if result is none and expected.is_filed_as(record, register, name) {
      @by_site.get(name) == ((old @by_site).get(name) else []) + record.bytes
    } else {
      @by_site.get(name) == (old @by_site).get(name)
    }
  }

  claim if result is none {
    @rejects == old @rejects
  } else {
    @rejects.size > old @rejects.size and @rejects.starts_with(old @rejects)
  }

  // A reject's row has its line, its reason and the record itself.
  claim every target: Target {
    @bytes_for(target)
      == (old self).bytes_for(target)
        + expected.addition(record, layout, register, line_number, target)
  }

  // The size counts all that's gathered, so rejects too bring on the next checkpoint.
  claim @size
    == old @size
      + if result is none { record.bytes.size } else { @rejects.size - old @rejects.size }

  // The tally gains one for the site that got the record, or for its unknown code, and nothing
  // else.
  claim every code: sites.Code {
    tally.records_of(code)
      == (old tally).records_of(code)
        + if register is not none
            and result is none
            and expected.belongs_to(record, register, code) {
              1
            } else {
              0
            }
  }

  claim every key: List<u8> {
    if result == :unknown_site and record.site_cell is some(cell) and key == key_of(cell) {
      tally.unknown.get(key) is some(entry)
        and entry.records == ((old tally).unknown.get(key)?.records else 0) + 1
        and entry.first_line == ((old tally).unknown.get(key)?.first_line else line_number)
    } else {
      tally.unknown.get(key) == (old tally).unknown.get(key)
    }
  }

  cell = record.site_cell else return @reject(record, line_number, :unclosed_quote)
  if layout.is_header(record) { return @reject(record, line_number, :repeated_header) }
  if cell.trim().is_empty() { return @reject(record, line_number, :missing_site) }
  if record.cell_count != layout.cell_count {
    return @reject(record, line_number, :wrong_cell_count)
  }

  if register is some(listed) {
    if not sites.is_safe(trimmed(cell)) { return @reject(record, line_number, :unsafe_site) }
    site = listed.site_of(cell) else {
      tally.add_unknown(key_of(cell), line_number)
      return @reject(record, line_number, :unknown_site)
    }

    tally.add_filed(site)
    @file(record, listed.name_of(site))
  } else {
    site = sites.parse(cell) else return @reject(record, line_number, :unsafe_site)
    @file(record, site)
  }

  none
}

// Adds the record that follows those which `progress` has counted, and counts it too.
pub fn Batch.add_and_count(edit self, record: Record, layout: Layout, edit progress: Checkpoint) {
  line_number = progress.counts.lines + 1
  if @add(record, layout, progress.register, line_number, edit progress.tally) is none {
    progress.counts.filed += 1
  } else {
    progress.counts.rejected += 1
  }

  progress.counts.lines += record.line_count
}

// Adds and counts the records in `rest`, which runs to the export's end. That makes this the last
// batch, so it also gets each current site.
pub fn Batch.add_last_records(edit self, rest: [u8], layout: Layout, edit progress: Checkpoint) {
  claim identical(progress, Checkpoint {
    ..old progress,
    counts: progress.counts,
    tally: progress.tally,
  })

  claim @includes_every_site(progress.register)
  claim every given: Export {
    if (old self).lacks_only(rest, given, layout, old progress) {
      @is_sorted_up_to(given.contents.size, given, progress)
    }
  }

  var sorted: Size = 0
  while records.next(rest[sorted..], true, layout) is some(record) {
    invariant every given: Export {
      if (old self).lacks_only(rest, given, layout, old progress) {
        @is_sorted_up_to(given.contents.size - rest.size + sorted, given, progress)
      }
    }

    prove every given: Export {
      if (old self).lacks_only(rest, given, layout, old progress) {
        given.has_record_at(
          given.contents.size - rest.size + sorted,
          progress.counts.lines + 1,
          record,
        )
      }
    }

    @add_and_count(record, layout, edit progress)
    sorted += record.bytes.size
  }

  if progress.register is some(register) { @include(register) }
}

// Has each current site's file made when the batch is written, even if it has no records.
fn Batch.include(edit self, register: Register) {
  claim every _, site in register.site_by_code { @has(:site(register.name_of(site))) }
  claim every target: Target { @bytes_for(target) == (old self).bytes_for(target) }

  for site in register.current_sites() {
    name = register.name_of(site)
    if not @by_site.has(name) { @by_site[name] = [] }
  }
}

fn Batch.file(edit self, record: Record, name: sites.Name) {
  @by_site.get_or_insert(name, []).extend(record.bytes)
  @size += record.bytes.size
}

// The record is quoted as one cell, so that even a broken one leaves the rejects valid CSV.
fn Batch.reject(edit self, record: Record, line_number: Int, reason: Reason) -> Reason {
  claim @rejects == old @rejects + expected.reject_row(record, line_number, reason.text)

  cell = records.without_ending(record.bytes).replace("\"", "\"\"")
  row = concat(["{line_number},{reason.text},\"", cell, "\"\n"])
  @rejects.extend(row)
  @size += row.size
  reason
}

// Returns true if each file lacks just its part of the batch, and then of the records from
// `position` on.
pub spec fn Batch.is_sorted_up_to(
  self,
  position: Int,
  given: Export,
  progress: Checkpoint,
) -> Bool {
  opaque
  given.is_counted_up_to(position, progress.counts) and every target: Target {
    given.is_left_to_write(progress, target, @bytes_for(target), position)
  }
}

// Returns true if the export ends with `rest`, and has been sorted as far as that.
pub spec fn Batch.lacks_only(
  self,
  rest: [u8],
  given: Export,
  layout: Layout,
  progress: Checkpoint,
) -> Bool {
  position = given.contents.size - rest.size
  given.layout == layout
    and identical(given.register, progress.register)
    and position >= 0
    and given.contents[position..] == rest
    and @is_sorted_up_to(position, given, progress)
}

pub spec fn Batch.includes_every_site(self, register: Register?) -> Bool {
  opaque
  if register is some(listed) {
    every _, site in listed.site_by_code { @has(:site(listed.name_of(site))) }
  }
}
