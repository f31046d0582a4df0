// Decides how to take the files back to a checkpoint, before any of them is touched.
import ./checkpoint { Files }
import ./refusal { Refusal }

// The size of each file that was found, by its path in the output folder.
pub type Sizes = Map<Text, Size>

pub data Plan {
  cuts: List<(Text, Size)>,  // Each file that has grown, and the size to cut it to.
  removals: List<Text>,      // The files that were first created after the checkpoint.
}

pub fn plan(remembered: Files, found: Sizes) -> Plan {
  // It refuses just if a file is missing or shorter than remembered.
  claim succeeds == every path, kept in remembered { found.has(path) and found[path] >= kept.size }

  // Nothing that the checkpoint covers is lost, and no file is padded.
  claim if succeeds {
    every cut in result.cuts {
      remembered.get(cut.0)?.size == cut.1 and found.has(cut.0) and cut.1 < found[cut.0]
    }
  }

  claim if succeeds {
    every path in result.removals { found.has(path) and not remembered.has(path) }
  }

  // Nothing that was written after the checkpoint is left.
  claim if succeeds {
    every path, size in found {
      if remembered.get(path) is some(kept) {
        size == kept.size or result.cuts.has((path, kept.size))
      } else {
        result.removals.has(path)
      }
    }
  }

  for path, kept in remembered {
    actual = found.get(path) else fail Refusal.missing_file(path)
    if actual < kept.size { fail Refusal.short_file(path, actual, kept.size) }
  }

  var cuts = List<(Text, Size)>(), removals = List<Text>()
  for path, size in found {
    if remembered.get(path) is some(kept) {
      if size > kept.size { cuts.push((path, kept.size)) }
    } else {
      removals.push(path)
    }
  }

  Plan { cuts, removals }
}

// Fails if there's anything to take back, since in a finished folder that would be the user's.
pub fn Plan.check_is_empty(self) {
  claim succeeds == (@cuts.is_empty() and @removals.is_empty())

  if @cuts.first() is some((path, _)) { fail Refusal.grown_file(path) }
  if @removals.first() is some(path) { fail Refusal.added_file(path) }
}
