// The output folder. Every change to a file is made here. Paths are relative to the folder, which
// they can't leave, and no link below it is followed.
import io
import ./batch { Batch, rejects_header }
import ./refusal { Refusal }
import ./sites

const sites_folder = "sites"
const rejects_file = "rejects.csv"

// The size of each file that has been written, by its path.
pub type Sizes = Map<Text, Size>

pub type Output { folder: io.Folder, lock: io.Lock }

// Keeps other runs out until the result is dropped.
pub fn open(path: Path) -> Output {
  folder = io.Folder.open_or_create(path)
  lock = folder.lock(0s) catch io.Error { reason: :busy, .. } { fail Refusal.in_use }
  Output { folder, lock }
}

// Takes the folder for a new split, unless it has files that this would overwrite.
pub fn Output.begin(self) {
  for path in [sites_folder, rejects_file] {
    if @folder.exists(path) { fail Refusal.foreign_file(@folder.name_of(path)) }
  }

  @folder.make_folders(sites_folder)
}

// Appends the batch to its files, one open file at a time. A new site file starts with `header`.
pub fn Output.write(self, batch: Batch, header: [u8], edit sizes: Sizes) {
  for code, bytes in batch.by_site {
    @append("{sites_folder}/{sites.file_name(code)}", header, bytes, edit sizes)
  }

  @append(rejects_file, rejects_header, batch.rejects, edit sizes)
}

fn Output.append(self, path: Str, header: [u8], bytes: [u8], edit sizes: Sizes) {
  // Insisting on a new name stops two sites from sharing a file on a disk that ignores case.
  is_new = not sizes.has(path)
  file = if is_new {
    @folder.create_new(path, replacing: none)
  } else {
    @folder.open_to_write(path, create: false)
  }

  edit size = sizes.get_or_insert(path, 0)
  if file.size() != size { fail file.error(:changed) }
  if is_new {
    file.write_at(0, header)
    size = header.size
  }

  file.write_at(size, bytes)
  size += bytes.size
  file.close()
}
