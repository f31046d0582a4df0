// What the files should hold, stated plainly for the claims. None of this is built. It repeats the
// wording of the rejects on purpose, so that a slip in the code can't change both.
import ./checkpoint { Checkpoint }
import ./records { Record }
import ./sites { Target }

pub spec fn path(target: Target) -> [u8] {
  opaque
  match target {
    :rejects => "rejects.csv".bytes
    :site(code) => "sites/".bytes + code.bytes + ".csv".bytes
  }
}

// No site shares a file with another, or with the rejects.
pub proof fn paths_differ(a: Target, b: Target) {
  claim a == b or path(a) != path(b)

  if a is :site(first) and b is :site(second) {
    prove path(a)[6..path(a).size - 4] == first.bytes
    prove path(b)[6..path(b).size - 4] == second.bytes
  }

  prove (path(a)[0] == 'r') == (a is :rejects)
  prove (path(b)[0] == 'r') == (b is :rejects)
}

// Whatever its code, a site's file is directly inside the folder of site files.
pub proof fn site_stays_inside(code: sites.Code) {
  claim path(:site(code)).strip_prefix("sites/") is some(name)
    and not name.has('/')
    and not name.starts_with(".")
}

// Returns a file's first line, given the export's.
pub spec fn heading(header: [u8], target: Target) -> [u8] {
  if target is :rejects { "line,reason,record\n".bytes } else { header }
}

// Returns where a file's next record goes. That's after its heading, if it has yet to be made.
pub spec fn end_of(progress: Checkpoint, target: Target) -> Int {
  progress.sizes.get(path(target)) else heading(progress.header, target).size
}

// Returns what a record that starts on this line adds to a file. It adds to just one.
pub spec fn addition(record: Record, line_number: Int, target: Target) -> [u8] {
  match target {
    :site(code) => if record.site_cell == code.bytes { record.bytes } else { [] }
    :rejects => if reason_to_reject(record) is some(reason) {
      reject_row(record, line_number, reason)
    } else {
      []
    }
  }
}

pub spec fn reason_to_reject(record: Record) -> [u8]? {
  cell = record.site_cell else return "unclosed quote".bytes
  if sites.is_safe(cell) { return none }
  if cell.trim().is_empty() { "missing site code".bytes } else { "unsafe site code".bytes }
}

pub spec fn reject_row(record: Record, line_number: Int, reason: [u8]) -> [u8] {
  cell = records.without_ending(record.bytes).replace("\"", "\"\"")
  signed_decimal(line_number) + ",".bytes + reason + ",\"".bytes + cell + "\"\n".bytes
}

// Reads the inside of a quoted cell as a CSV reader would. Returns none at a quote that isn't
// doubled, which would end the cell early.
spec fn read_quoted(cell: [u8]) -> [u8]? {
  at = cell.find_bytes("\"") else return cell
  if cell.get(at + 1) != '"' { return none }
  cell[..at + 1] + try read_quoted(cell[at + 2..])
}

// Whatever a rejected record holds, it stays within its cell, and reads back as it was.
pub proof fn quoted_record_reads_back(record: [u8]) {
  claim read_quoted(record.replace("\"", "\"\"")) == record

  if record.find_bytes("\"") is some(at) {
    quoted_record_reads_back(record[at + 1..])
    rest = record[at + 1..].replace("\"", "\"\"")
    cell = record.replace("\"", "\"\"")
    prove cell == record[..at] + "\"\"".bytes + rest
    prove every index in 0..at { record[index] != '"' } by {
      prove not appears_at(record, "\"", index)
    }

    prove appears_at(cell, "\"", at)
    prove cell.find_bytes("\"") == at
    prove cell[at + 2..] == rest
    prove cell[..at + 1] == record[..at + 1]
  }
}
