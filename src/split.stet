// One run, from the start of the export to its end.
import ./batch { Batch }
import ./feed { Feed }
import ./output { Output }
import ./records

pub data NoHeader {}

pub data Counts { lines: Int = 1, filed: Int = 0, rejected: Int = 0 }  // The header is line 1.

pub data Summary { counts: Counts }

pub fn run(edit export: Feed, output: Output, site_column: Str, batch_bytes: Int) -> Summary {
  header = export.read_line() else fail NoHeader {}
  layout = records.read_header(header, site_column)
  output.begin()

  var batch = Batch(), counts = Counts {}, sizes = Map<Text, Size>()
  loop {
    if records.next(export.pending(), export.has_ended, layout) is some(record) {
      if batch.add(record, counts.lines + 1) is none {
        counts.filed += 1
      } else {
        counts.rejected += 1
      }

      counts.lines += record.line_count
      export.skip(record.bytes.size)
      if batch.size >= batch_bytes {
        output.write(replace(edit batch, Batch()), header, edit sizes)
      }
    } else if export.has_ended {
      break
    } else {
      export.read_more()
    }
  }

  output.write(batch, header, edit sizes)
  Summary { counts }
}
