// Decides how to take the files back to a checkpoint, before any of them is touched.
import ./checkpoint { Sizes }
import ./refusal { Refusal }

pub data Plan {
  cuts: List<(Text, Size)>,  // Each file that has grown, and the size to cut it to.
  removals: List<Text>,      // The files that were first created after the checkpoint.
}

pub fn plan(remembered: Sizes, found: Sizes) -> Plan {
  // It refuses just if a file is missing or shorter than remembered.
  claim succeeds == every path, size in remembered { found.has(path) and found[path] >= size }

  // Nothing that the checkpoint covers is lost, and no file is padded.
  claim if succeeds {
    every cut in result.cuts {
      remembered.get(cut.0) == cut.1 and found.has(cut.0) and cut.1 < found[cut.0]
    }
  }

  claim if succeeds {
    every path in result.removals { found.has(path) and not remembered.has(path) }
  }

  // Nothing that was written after the checkpoint is left.
  claim if succeeds {
    every path, size in found {
      if remembered.get(path) is some(kept) {
        size == kept or result.cuts.has((path, kept))
      } else {
        result.removals.has(path)
      }
    }
  }

  for path, size in remembered {
    actual = found.get(path) else fail Refusal.missing_file(path)
    if actual < size { fail Refusal.short_file(path, actual, size) }
  }

  var cuts = List<(Text, Size)>(), removals = List<Text>()
  for path, size in found {
    if remembered.get(path) is some(kept) {
      if size > kept { cuts.push((path, kept)) }
    } else {
      removals.push(path)
    }
  }

  Plan { cuts, removals }
}
