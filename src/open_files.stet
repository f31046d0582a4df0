// The process's own limit on open files.
import io
import system
import unix { Process, ProcessControl }

// A run starts with five open: three standard streams and two for the runtime.
pub type Limit = Int where it >= 13, "must be at least 13"
pub const default_limit = 16

// At its busiest it has eight more: the export, the output folder and its lock, three while it
// saves a file, and two that the runtime opens only partway through a large export.
const needed_room = 8

pub data LimitNotSet { reason: system.FsError }
pub data NoRoom { lacking: Int }

// Lowers the hard limit too, so that nothing in the process can raise it again.
pub fn lower_limit(limit: Limit) {
  claim before ProcessControl.set_resource_limit(_, soft, hard) { soft <= limit and hard <= limit }
  claim if succeeds { ProcessControl.set_resource_limit(of: :files) returned :done }

  lowered = match Process.resource_limit(:files) {
    :ok(current, _) => min(current, limit)
    :failed(reason) => fail LimitNotSet { reason }
  }

  if ProcessControl.set_resource_limit(:files, lowered, lowered) is :failed(reason) {
    fail LimitNotSet { reason }
  }
}

// Fails unless the limit leaves room for the rest of any run. Inherited files count against it, so
// this finds out by opening that many.
pub fn check_room() {
  var held = List<io.File>()
  while held.size < needed_room {
    file = io.open("/dev/null") catch io.Error { reason: :too_many, .. } {
      fail NoRoom { lacking: needed_room - held.size }
    }

    held.push(file)
  }
}
