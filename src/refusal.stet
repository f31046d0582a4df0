// The reasons that a run won't use an output folder.

pub type Refusal = in_use | foreign_file(path: Text)

pub fn Refusal.message(self) -> Text {
  match self {
    :in_use => "another run is using the output folder"
    :foreign_file(path) => "{path} is already there, so use another output folder"
  }
}
