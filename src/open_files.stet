// The process's own limit on open files.
import system
import unix { Process, ProcessControl }

// A run needs twelve at its busiest: three standard streams, two for the runtime, the export, the
// output folder and its lock, and four while it saves a file. The rest are for any that it
// inherits.
pub type Limit = Int where it >= 12, "must be at least 12"
pub const default_limit = 16

pub data LimitNotSet { reason: system.FsError }

// Lowers the hard limit too, so that nothing in the process can raise it again.
pub fn lower_limit(limit: Limit) {
  claim before ProcessControl.set_resource_limit(_, soft, hard) { soft <= limit and hard <= limit }
  claim if succeeds { ProcessControl.set_resource_limit(of: :files) returned :done }

  lowered = match Process.resource_limit(:files) {
    :ok(current, _) => min(current, limit)
    :failed(reason) => fail LimitNotSet { reason }
  }

  if ProcessControl.set_resource_limit(:files, lowered, lowered) is :failed(reason) {
    fail LimitNotSet { reason }
  }
}
