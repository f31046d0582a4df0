// The output folder. Every change to a file is made here. Paths are relative to the folder, which
// they can't leave, and no link below it is followed.
import io
import ./batch { Batch, rejects_header }
import ./checkpoint { Checkpoint, Sizes }
import ./refusal { Refusal }
import ./rollback
import ./sites

const sites_folder = "sites"
const rejects_file = "rejects.csv"
const checkpoint_file = "checkpoint"

pub type Output { folder: io.Folder, lock: io.Lock }

// Keeps other runs out until the result is dropped.
pub fn open(path: Path) -> Output {
  folder = io.Folder.open_or_create(path)
  lock = folder.lock(0s) catch io.Error { reason: :busy, .. } { fail Refusal.in_use }
  Output { folder, lock }
}

// Returns true if a rollback could cut or remove this file.
pub fn Output.owns(self, file: io.Stat) -> Bool {
  @find_files().any((_, stat) => stat.is_same_file(file))
}

// Returns none if no split has begun here.
pub fn Output.load_checkpoint(self) -> Checkpoint? {
  saved = @folder.read(checkpoint_file) catch io.Error { reason: :missing, .. } { return none }
  checkpoint.decode(saved) else fail Refusal.damaged_checkpoint
}

// Takes the folder for a new split, unless it has files that this would overwrite. The checkpoint
// is saved first, so files that have none beside them are never this program's.
pub fn Output.begin(self, first: Checkpoint) {
  for path in [sites_folder, rejects_file] {
    if @folder.exists(path) { fail Refusal.foreign_file(@folder.name_of(path)) }
  }

  @save(first)
  @folder.make_folders(sites_folder)
}

// Takes the files back to the sizes that a checkpoint remembers, and removes those that it doesn't.
pub fn Output.roll_back(self, remembered: Sizes) {
  // Every file has passed its check before any is cut or removed.
  claim before io.File.resize(_, _) { has_planned(remembered) }
  claim before io.Folder.remove(_, path, _) { has_planned(remembered) and not remembered.has(path) }
  claim before io.File.resize(file, size) { is_remembered_size(remembered, file, size) }

  // It succeeds only with every remembered file at its remembered size, and no other file left.
  claim if succeeds {
    any Output.find_files(_) returned files {
      (every path, size in remembered { files.has(path) and files[path].size >= size })
        and every path, stat in files {
          if remembered.get(path) is some(size) {
            stat.size == size or Output.cut(path: path, size: size) returned _
          } else {
            io.Folder.remove(path: path) returned _
          }
        }
    }
  }

  files = @find_files()
  plan = rollback.plan(remembered, sizes_of(files))
  for index, path in plan.removals {
    invariant every removed in plan.removals[..index] { io.Folder.remove(path: removed) returned _ }

    @folder.remove(path, durable: false)
  }

  for index, (path, size) in plan.cuts {
    invariant every cut in plan.cuts[..index] { Output.cut(path: cut.0, size: cut.1) returned _ }

    @cut(path, size)
  }

  @folder.make_folders(sites_folder)  // The first run may have been killed before it made this.

  // Every file is synced, since an earlier run may have cut one and stopped before its own sync.
  @folder.sync_all(remembered.keys() + ["", sites_folder])
}

// Returns true if the sizes of the files that were found have passed their check.
pub spec fn has_planned(remembered: Sizes) -> Bool {
  any rollback.plan(checked, _) returned _ { identical(checked, remembered) }
}

pub spec fn is_remembered_size(remembered: Sizes, file: io.File, size: Int) -> Bool {
  any path, kept in remembered { is_opened_as(file, path) and kept == size }
}

spec fn is_opened_as(file: io.File, path: [u8]) -> Bool {
  any io.Folder.open_to_write(_, name, _, _, _) returned opened {
    name == path and opened.name == file.name
  }
}

fn Output.cut(self, path: Str, size: Size) {
  claim if succeeds {
    any io.File.resize(file, to) returned _ { is_opened_as(file, path) and to == size }
  }

  file = @folder.open_to_write(path, create: false)
  file.resize(size)
  file.close()
}

fn sizes_of(files: Map<Text, io.Stat>) -> Sizes {
  claim every path, stat in files { result.has(path) and result[path] == stat.size }
  claim every path, _ in result { files.has(path) }

  var sizes: Sizes = Map()
  for path, stat in files { sizes[path] = stat.size }
  sizes
}

// Lists only the files that this program could have made.
fn Output.find_files(self) -> Map<Text, io.Stat> {
  var found = Map<Text, io.Stat>()
  if @folder.stat(rejects_file) is some(stat) and stat.kind is :file { found[rejects_file] = stat }

  if not @folder.exists(sites_folder) { return found }
  for entry in @folder.list(sites_folder) {
    if entry.stat.kind is :file and sites.is_file_name(entry.name) {
      found["{sites_folder}/{entry.name}"] = entry.stat
    }
  }

  found
}

// Appends the batch to its files, one open file at a time, and makes them durable.
pub fn Output.write(self, batch: Batch, edit progress: Checkpoint) {
  // It succeeds only if every append did, and a sync came after them.
  claim if succeeds { Output.append never failed and io.Folder.sync_all returned _ }
  claim before Output.append(_, _, _, _, _) { not io.Folder.sync_all called }

  var changed: List<Text> = ["", sites_folder, rejects_file]  // The folders may have new names.
  @append(rejects_file, rejects_header, batch.rejects, edit progress.sizes)
  for code, bytes in batch.by_site {
    path = "{sites_folder}/{sites.file_name(code)}"
    @append(path, progress.header, bytes, edit progress.sizes)
    changed.push(path)
  }

  @folder.sync_all(changed)
}

// Writes the batch, and then saves a checkpoint that covers it.
pub fn Output.commit(self, batch: Batch, edit progress: Checkpoint) {
  claim before io.Folder.save(_, _, _, _, _) { Output.write returned _ }

  @write(batch, edit progress)
  @save(progress)
}

// Atomically replaces the checkpoint. The files that it covers have to be synced already.
pub fn Output.save(self, progress: Checkpoint) {
  @folder.save(checkpoint_file, checkpoint.encode(progress))
}

// A new file starts with `header`.
fn Output.append(self, path: Str, header: [u8], bytes: [u8], edit sizes: Sizes) {
  // Insisting on a new name stops two sites from sharing a file on a disk that ignores case.
  is_new = not sizes.has(path)
  file = if is_new {
    @folder.create_new(path, replacing: none)
  } else {
    @folder.open_to_write(path, create: false)
  }

  edit size = sizes.get_or_insert(path, 0)
  if file.size() != size { fail file.error(:changed) }
  if is_new {
    file.write_at(0, header)
    size = header.size
  }

  file.write_at(size, bytes)
  size += bytes.size
  file.close()
}
