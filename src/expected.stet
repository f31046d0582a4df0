// What the files should hold, stated plainly for the claims. None of this is built. It repeats the
// wording of the rejects on purpose, so that a slip in the code can't change both.
import ./checkpoint { Checkpoint, Counts }
import ./hasher { is_fingerprint_of, is_fingerprint_of_start }
import ./records { Layout, Record }
import ./register { Register, trimmed }
import ./sites { Target }
import ./written { crc_after }

pub spec fn path(target: Target) -> [u8] {
  opaque
  match target {
    :rejects => "rejects.csv".bytes
    :site(name) => "sites/".bytes + name.bytes + ".csv".bytes
  }
}

// No name shares a file with another, or with the rejects.
pub proof fn paths_differ(a: Target, b: Target) { claim a == b or path(a) != path(b) }

// Whatever its code or name, a site's file is directly inside the folder of site files.
pub proof fn site_stays_inside(name: sites.Name) {
  claim path(:site(name)).strip_prefix("sites/") is some(file)
    and not file.has('/')
    and not file.starts_with(".")
}

// Returns a file's first line, given the export's.
pub spec fn heading(header: [u8], target: Target) -> [u8] {
  if target is :rejects { "line,reason,record\n".bytes } else { header }
}

// Returns where a file's next record goes. That's after its heading, if it has yet to be made.
pub spec fn end_of(progress: Checkpoint, target: Target) -> Int {
  progress.files.get(path(target))?.size else heading(progress.header, target).size
}

// Returns the CRC that's remembered for the bytes before that place.
pub spec fn crc_of(progress: Checkpoint, target: Target) -> u64 {
  progress.files.get(path(target))?.crc else crc_after(0, heading(progress.header, target))
}

// Returns what a record that starts on this line adds to a file. It adds to just one.
pub spec fn addition(
  record: Record,
  layout: Layout,
  register: Register?,
  line_number: Int,
  target: Target,
) -> [u8] {
  if reason_to_reject(record, layout, register) is some(reason) {
    if target is :rejects { reject_row(record, line_number, reason) } else { [] }
  } else {
    if target is :site(name) and is_filed_as(record, register, name) { record.bytes } else { [] }
  }
}

pub spec fn belongs_to(record: Record, register: Register?, site: sites.Code) -> Bool {
  record.site_cell is some(cell)
    and if register is some(listed) { listed.site_of(cell) == site } else { cell == site.bytes }
}

// Returns true if the file of the record's site has this name.
pub spec fn is_filed_as(record: Record, register: Register?, name: sites.Name) -> Bool {
  cell = record.site_cell else return false
  listed = register else return cell == name.bytes
  listed.site_of(cell) is some(site) and listed.name_of(site) == name
}

pub spec fn has_site(cell: [u8], register: Register?) -> Bool {
  require cell.size <= 1 << 48

  listed = register else return sites.is_safe(cell)
  sites.is_safe(trimmed(cell)) and listed.site_of(cell) is not none
}

// Whatever the reasons to reject are, a site never gets a record whose cells are out of place.
pub proof fn site_gets_only_rows_that_fit(
  record: Record,
  layout: Layout,
  register: Register?,
  line_number: Int,
  name: sites.Name,
) {
  claim addition(record, layout, register, line_number, :site(name)).is_empty()
    or record.cell_count == layout.cell_count
}

// However a record spells its code, it never goes to a false site.
pub proof fn only_current_sites_get_records(
  record: Record,
  layout: Layout,
  register: Register,
  line_number: Int,
  name: sites.Name,
) {
  claim addition(record, layout, register, line_number, :site(name)).is_empty()
    or any site in register.current_sites() { register.name_of(site) == name }
}

pub spec fn reason_to_reject(record: Record, layout: Layout, register: Register?) -> [u8]? {
  cell = record.site_cell else return "unclosed quote".bytes
  if layout.is_header(record) { return "repeated header".bytes }
  if cell.trim().is_empty() { return "missing site code".bytes }
  if record.cell_count != layout.cell_count { return "wrong number of cells".bytes }
  code = if register is none { cell } else { trimmed(cell) }
  if not sites.is_safe(code) { return "unsafe site code".bytes }
  if has_site(cell, register) { none } else { "unknown site code".bytes }
}

pub spec fn reject_row(record: Record, line_number: Int, reason: [u8]) -> [u8] {
  cell = records.without_ending(record.bytes).replace("\"", "\"\"")
  signed_decimal(line_number) + ",".bytes + reason + ",\"".bytes + cell + "\"\n".bytes
}

// Reads the inside of a quoted cell as a CSV reader would. Returns none at a quote that isn't
// doubled, which would end the cell early.
spec fn read_quoted(cell: [u8]) -> [u8]? {
  at = cell.find_bytes("\"") else return cell
  if cell.get(at + 1) != '"' { return none }
  cell[..at + 1] + try read_quoted(cell[at + 2..])
}

// Whatever a rejected record holds, it stays within its cell, and reads back as it was.
pub proof fn quoted_record_reads_back(record: [u8]) {
  claim read_quoted(record.replace("\"", "\"\"")) == record

  if record.find_bytes("\"") is some(at) {
    quoted_record_reads_back(record[at + 1..])
    prove appears_at(record.replace("\"", "\"\""), "\"", at)
  }
}

// An export's bytes, what its header says about its columns, and any register that it's split by.
pub data Export { contents: List<u8>, layout: Layout, register: Register? }

pub spec fn Export.header(self) -> [u8] { @contents[..(@contents.find('\n') else -1) + 1] }

// Returns a finished file: its heading, and then what each of the export's records adds to it.
pub spec fn Export.file(self, target: Target) -> [u8] {
  opaque
  heading(@header(), target) + @additions(@header().size, 2, target)
}

// Returns what the records from this position on add to a file, in order.
pub spec fn Export.additions(self, position: Int, line_number: Int, target: Target) -> [u8] {
  opaque

  decreases max(@contents.size - position, 0)

  if not (0 <= position < @contents.size <= 1 << 48) { return [] }
  record = records.next(@contents[position..], true, @layout) else return []
  addition(record, @layout, @register, line_number, target)
    + @additions(position + record.bytes.size, line_number + record.line_count, target)
}

// Returns true if the two differ at most in what they call the sites' files, and neither has two
// sites share one.
spec fn differ_only_in_names(a: Register, b: Register) -> Bool {
  identical(a.site_by_code, b.site_by_code) and a.has_distinct_names() and b.has_distinct_names()
}

// A site's file has the same bytes whatever it's called, so with --by-name as without it.
pub proof fn names_change_no_bytes(export: Export, a: Register, b: Register, site: sites.Code) {
  require differ_only_in_names(a, b), a.site_by_code.values().has(site)
  claim Export { ..export, register: a }.file(:site(a.name_of(site)))
    == Export { ..export, register: b }.file(:site(b.name_of(site)))

  names_change_no_additions(export, a, b, site, export.header().size, 2)
}

proof fn names_change_no_additions(
  export: Export,
  a: Register,
  b: Register,
  site: sites.Code,
  position: Int,
  line_number: Int,
) {
  decreases max(export.contents.size - position, 0)
  require differ_only_in_names(a, b), a.site_by_code.values().has(site)
  claim Export { ..export, register: a }.additions(position, line_number, :site(a.name_of(site)))
    == Export { ..export, register: b }.additions(position, line_number, :site(b.name_of(site)))

  if 0 <= position < export.contents.size <= 1 << 48
      and records.next(export.contents[position..], true, export.layout) is some(record) {
    next_line = line_number + record.line_count
    names_change_no_additions(export, a, b, site, position + record.bytes.size, next_line)
  }
}

// Returns how many records there are from this position on.
pub spec fn Export.records_from(self, position: Int) -> Int {
  opaque

  decreases max(@contents.size - position, 0)

  if not (0 <= position < @contents.size <= 1 << 48) { return 0 }
  record = records.next(@contents[position..], true, @layout) else return 0
  1 + @records_from(position + record.bytes.size)
}

pub spec fn Export.is_counted_up_to(self, position: Int, counts: Counts) -> Bool {
  counts.filed + counts.rejected + @records_from(position) == @records_from(@header().size)
}

pub spec fn Export.is_totaled_by(self, counts: Counts) -> Bool {
  counts.filed + counts.rejected == @records_from(@header().size)
}

pub spec fn Export.has_record_at(self, position: Int, line_number: Int, record: Record) -> Bool {
  @records_from(position) == 1 + @records_from(position + record.bytes.size)
    and every target: Target {
      @additions(position, line_number, target)
        == addition(record, @layout, @register, line_number, target)
          + @additions(position + record.bytes.size, line_number + record.line_count, target)
    }
}

// A record that's found in the part of the export that has arrived is one of the whole export's.
pub proof fn found_record_is_next(
  export: Export,
  position: Size,
  line_number: Int,
  pending: [u8],
  is_all: Bool,
) {
  require position + pending.size <= export.contents.size <= 1 << 48
  require pending == export.contents[position..position + pending.size]
  require if is_all { position + pending.size == export.contents.size }
  claim if records.next(pending, is_all, export.layout) is some(record) {
    export.has_record_at(position, line_number, record)
  }

  // Before the end, this is the reason.
  records.more_input_changes_nothing(pending, export.contents[position..], true, export.layout)
}

// Returns true if all that a file lacks, past its size in `progress`, is the `gathered` bytes and
// then the records from `position` on, and its CRC there is that of the bytes before them.
pub spec fn Export.is_left_to_write(
  self,
  progress: Checkpoint,
  target: Target,
  gathered: [u8],
  position: Int,
) -> Bool {
  end = end_of(progress, target)
  end <= @file(target).size
    and crc_of(progress, target) == crc_after(0, @file(target)[..end])
    and @file(target)[end..] == gathered + @additions(position, progress.counts.lines + 1, target)
}

// Returns true if the finished file has these bytes next, past its size in `progress`.
pub spec fn Export.continues_with(self, progress: Checkpoint, target: Target, bytes: [u8]) -> Bool {
  opaque
  progress.header == @header() and appears_at(@file(target), bytes, end_of(progress, target))
}

pub spec fn Export.is_described_by(self, progress: Checkpoint) -> Bool {
  progress.header == @header()
    and identical(progress.register, @register)
    and if progress.whole is some(whole) { is_fingerprint_of(whole, @contents) }
}

// Returns true if carrying on from this checkpoint would add just what each file lacks.
pub spec fn Export.is_accurate(self, saved: Checkpoint) -> Bool {
  opaque
  @is_described_by(saved)
    and is_fingerprint_of_start(saved.seen, @contents)
    and @is_counted_up_to(saved.position, saved.counts)
    and every target: Target { @is_left_to_write(saved, target, [], saved.position) }
}

// Returns true if every file has its finished size.
pub spec fn Export.is_complete(self, progress: Checkpoint) -> Bool {
  every target: Target { end_of(progress, target) == @file(target).size }
}

// Returns true if it has the export's totals, and each finished file's size and CRC.
pub spec fn Export.is_ended_by(self, progress: Checkpoint) -> Bool {
  opaque
  @is_complete(progress)
    and @is_totaled_by(progress.counts)
    and every target: Target { crc_of(progress, target) == crc_after(0, @file(target)) }
}

// Returns true if each site that any listed code belongs to has a file.
pub spec fn has_every_site(progress: Checkpoint) -> Bool {
  opaque
  if progress.register is some(register) {
    every _, site in register.site_by_code {
      progress.files.has(path(:site(register.name_of(site))))
    }
  }
}
