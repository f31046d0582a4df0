// The reasons that a run won't use an output folder.

pub type Refusal =
  | in_use
  | foreign_file(path: Text)
  | missing_file(path: Text)
  | short_file(path: Text, size: Size, remembered: Size)

pub fn Refusal.message(self) -> Text {
  match self {
    :in_use => "another run is using the output folder"
    :foreign_file(path) => "{path} is already there, so use another output folder"
    :missing_file(path) => "won't resume: {path} is missing, or isn't a regular file"
    :short_file(path, size, remembered) =>
      "won't resume: {path} has {size} bytes, and had {remembered} at the checkpoint"
  }
}
