// The reasons that a run won't use an output folder.

pub type Refusal =
  | in_use
  | foreign_file(path: Text)
  | export_in_output
  | register_in_output
  | damaged_checkpoint
  | checkpoint_before_crcs
  | export_changed
  | export_changed_late
  | other_site_column
  | register_added
  | register_dropped
  | register_changed
  | names_changed
  | missing_file(path: Text)
  | short_file(path: Text, size: Size, remembered: Size)
  | changed_file(path: Text)
  | grown_file(path: Text)
  | added_file(path: Text)

pub fn Refusal.message(self) -> Text {
  match self {
    :in_use => "another run is using the output folder"
    :foreign_file(path) => "{path} is already there, so use another output folder"
    :export_in_output => "the export can't be among the site files"
    :register_in_output => "the register can't be among the output files"
    :damaged_checkpoint => "won't resume: the checkpoint is damaged"
    :checkpoint_before_crcs =>
      "won't resume: an earlier version began this split, so use a new folder"
    :export_changed => "won't resume: this isn't the export that the output folder was made from"
    :export_changed_late => "not finished: the export ended early, or its later part has changed"
    :other_site_column => "won't resume: the output folder was made with another site column"
    :register_added => "won't resume: the output folder was made without a register"
    :register_dropped => "won't resume: the output folder was made with a register"
    :register_changed => "won't resume: the register's sites or old codes have changed"
    :names_changed =>
      "won't resume: the register's names have changed, or --by-name was added or dropped"
    :missing_file(path) => "won't resume: {path} is missing, or isn't a regular file"
    :short_file(path, size, remembered) =>
      "won't resume: {path} has {size} bytes, and had {remembered} at the checkpoint"
    :changed_file(path) => "won't resume: {path} has been changed"
    :grown_file(path) => "won't resume: {path} has grown since the split finished"
    :added_file(path) => "won't resume: {path} isn't one of the split's files"
  }
}
