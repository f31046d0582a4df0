// The output folder. Every change to a file is made here. Paths are relative to the folder, which
// they can't leave, and no link below it is followed.
import io
import system
import ./batch { Batch, rejects_header }
import ./bookkeeping { has_files_for, has_grown, is_added, is_left_alone }
import ./checkpoint { Checkpoint, Files }
import ./expected
import ./refusal { Refusal }
import ./rollback { Plan, Sizes }
import ./sites { Target }
import ./written { Written }

const sites_folder = "sites"
const rejects_file = "rejects.csv"
const checkpoint_file = "checkpoint"
const summary_file = "summary.csv"
const unknown_file = "unknown.csv"

pub type Output { folder: io.Folder, lock: io.Lock }

// Keeps other runs out until the result is dropped.
pub fn open(path: Path) -> Output {
  folder = io.Folder.open_or_create(path)
  lock = folder.lock(0s) catch io.Error { reason: :busy, .. } { fail Refusal.in_use }
  Output { folder, lock }
}

// Returns true if a rollback could cut or remove this file.
pub fn Output.owns(self, file: io.Stat, names: Set<Text>) -> Bool {
  claim if succeeds {
    any Output.find_files(_, _) returned files {
      result == any _, stat in files { stat.device == file.device and stat.inode == file.inode }
    }
  }

  @find_files(names).any((_, stat) => stat.is_same_file(file))
}

pub fn Output.is_report(self, file: io.Stat) -> Bool {
  for path in [summary_file, unknown_file] {
    if @folder.stat(path) is some(stat) and stat.is_same_file(file) { return true }
  }

  false
}

// Returns none if no split has begun here.
pub fn Output.load_checkpoint(self) -> Checkpoint? {
  claim if succeeds and result is some(loaded) {
    any io.Folder.read(_, path, _) returned saved {
      path == "checkpoint" and checkpoint.decode(saved) == loaded
    }
  }

  claim if succeeds and result is none { io.Folder.read failed io.Error { reason: :missing, .. } }

  saved = @folder.read(checkpoint_file) catch io.Error { reason: :missing, .. } { return none }
  if checkpoint.is_from_before_crcs(saved) { fail Refusal.checkpoint_before_crcs }
  checkpoint.decode(saved) else fail Refusal.damaged_checkpoint
}

// Takes the folder for a new split, unless it has files that this would overwrite. The checkpoint
// is saved first, so files that have none beside them are never this program's.
pub fn Output.begin(self, first: Checkpoint) {
  var paths: List<Text> = [sites_folder, rejects_file]
  if first.register is not none { paths += [summary_file, unknown_file] }
  for path in paths {
    if @folder.exists(path) { fail Refusal.foreign_file(@folder.name_of(path)) }
  }

  @save(first)
  @folder.make_folders(sites_folder)
}

// Returns the cuts and removals that would take the files back to a checkpoint. It fails unless
// each file still has what that checkpoint remembers.
pub fn Output.plan_rollback(self, remembered: Files, names: Set<Text>) -> Plan {
  claim never uses files except [files.read]
  claim if succeeds { are_intact(remembered) }
  claim if succeeds { is_safe_plan(result, remembered, names) }

  // The plan leaves every remembered file at its remembered size, and no other file.
  claim if succeeds {
    any Output.find_files(_, _) returned files {
      (every path, kept in remembered { files.has(path) and files[path].size >= kept.size })
        and every path, stat in files {
          if remembered.get(path) is some(kept) {
            stat.size == kept.size or result.cuts.has((path, kept.size))
          } else {
            result.removals.has(path)
          }
        }
    }
  }

  plan = rollback.plan(remembered, @find_sizes(names))
  for path, kept in remembered { @check_crc(path, kept) }
  plan
}

// Fails unless the folder has just the `finished` files, each with just its finished bytes. Those
// that are the same in `checked` aren't read again.
pub fn Output.check_unedited(self, finished: Files, checked: Files, names: Set<Text>) {
  claim never uses files except [files.read]
  claim if succeeds { are_the_only_files(finished) }
  claim if succeeds {
    every path, kept in finished {
      checked.get(path) == kept or Output.check_crc(path: path, kept: kept) returned _
    }
  }

  plan = rollback.plan(finished, @find_sizes(names))
  for path, kept in finished {
    if checked.get(path) != kept { @check_crc(path, kept) }
  }

  plan.check_is_empty()
}

// Returns true if a listing of the folder had these files at these sizes, and no others.
spec fn are_the_only_files(finished: Files) -> Bool {
  any Output.find_files(_, _) returned files {
    (every path, kept in finished { files.has(path) and files[path].size == kept.size })
      and every path, _ in files { finished.has(path) }
  }
}

// Returns true if the plan takes away nothing that's remembered, or that can't be this program's.
pub spec fn is_safe_plan(plan: Plan, remembered: Files, names: Set<Text>) -> Bool {
  (every cut in plan.cuts { remembered.get(cut.0)?.size == cut.1 })
    and every path in plan.removals { is_own_path(path, names) and not remembered.has(path) }
}

// Takes the files back to the sizes that a checkpoint remembers, and removes those that it doesn't.
pub fn Output.roll_back(self, remembered: Files, plan: Plan, withdraws_reports: Bool) {
  proved require every cut in plan.cuts { remembered.get(cut.0)?.size == cut.1 }
  claim before io.Folder.remove(_, path, _) {
    (any removal in plan.removals { removal.bytes == path.bytes })
      or (withdraws_reports and is_report_path(path))
  }

  claim before io.File.resize(file, size) { is_remembered_size(remembered, file, size) }
  claim if succeeds { has_carried_out(plan) }

  // Reports that are to go have gone before any other file is touched.
  claim before io.File.resize(_, _) { not withdraws_reports or has_withdrawn_reports() }
  claim before io.Folder.remove(_, path, _) {
    not withdraws_reports or is_report_path(path) or has_withdrawn_reports()
  }

  claim if succeeds and withdraws_reports { has_withdrawn_reports() }

  // The cuts and the removals are then made durable.
  claim before Output.cut(_, _, _) { not io.Folder.sync_all called }
  claim before io.Folder.remove(_, _, _) { not io.Folder.sync_all called }
  claim if succeeds {
    any io.Folder.sync_all(_, paths) returned _ {
      paths.has("") and paths.has("sites") and every path, _ in remembered { paths.has(path) }
    }
  }

  if withdraws_reports { @withdraw_reports() }

  for path in plan.removals { @folder.remove(path, durable: false) }

  for (path, size) in plan.cuts { @cut(path, size) }

  // Every file is synced, since an earlier run may have cut one and stopped before its own sync.
  @sync(remembered)
}

pub fn Output.sync(self, files: Files) {
  claim if succeeds {
    any io.Folder.sync_all(_, paths) returned _ {
      paths.has("") and paths.has("sites") and every path, _ in files { paths.has(path) }
    }
  }

  @folder.make_folders(sites_folder)  // The first run may have been killed before it made this.
  @folder.sync_all(files.keys() + ["", sites_folder])
}

pub spec fn has_carried_out(plan: Plan) -> Bool {
  (every cut in plan.cuts { Output.cut(path: cut.0, size: cut.1) returned _ })
    and every path in plan.removals { io.Folder.remove(path: path) returned _ }
}

// Fails unless the file still begins with the bytes that were written to it.
fn Output.check_crc(self, path: Str, kept: Written) {
  claim never uses files except [files.read]
  claim every contents: List<u8> {
    if io.holds(@folder.name_of(path), contents) and not fails io.Error(_) {
      succeeds == kept.is_start_of(contents)
    }
  }

  var reader = @folder.open(path).into_reader(), found = Written {}
  while found.size < kept.size and reader.fill(1) > 0 {
    invariant reader.name == @folder.name_of(path) and reader.end == system.no_limit
    invariant found.size == reader.position() <= kept.size
    invariant every contents: List<u8> {
      if io.holds(@folder.name_of(path), contents) { found.is_start_of(contents) }
    }

    piece = reader.buffered().first_items(kept.size - found.size)
    found.add(piece)
    reader.skip(piece.size)
  }

  if found != kept { fail Refusal.changed_file(path) }
}

// Returns true if each file was found to begin with the bytes that are remembered for it.
pub spec fn are_intact(remembered: Files) -> Bool {
  (any rollback.plan(checked, _) returned _ { identical(checked, remembered) })
    and every path, kept in remembered { Output.check_crc(path: path, kept: kept) returned _ }
}

pub spec fn is_remembered_size(remembered: Files, file: io.File, size: Int) -> Bool {
  any path, kept in remembered { is_opened_as(file, path) and kept.size == size }
}

spec fn is_opened_as(file: io.File, path: [u8]) -> Bool {
  (any io.Folder.open_to_write(_, name, _, _, _) returned opened {
    name == path and opened.name == file.name
  })
    or any io.Folder.create_new(_, name, _, _, _) returned opened {
      name == path and opened.name == file.name
    }
}

fn Output.cut(self, path: Str, size: Size) {
  claim if succeeds {
    any io.File.resize(file, to) returned _ { is_opened_as(file, path) and to == size }
  }

  file = @folder.open_to_write(path, create: false)
  file.resize(size)
  file.close()
}

pub fn Output.find_sizes(self, names: Set<Text>) -> Sizes { sizes_of(@find_files(names)) }

fn sizes_of(files: Map<Text, io.Stat>) -> Sizes {
  claim every path, stat in files { result.has(path) and result[path] == stat.size }
  claim every path, _ in result { files.has(path) }

  var sizes: Sizes = Map()
  for path, stat in files { sizes[path] = stat.size }
  sizes
}

// Lists only the files that this program could have made for records. `names` are those that the
// folder's register gives.
fn Output.find_files(self, names: Set<Text>) -> Map<Text, io.Stat> {
  claim if succeeds {
    every path, stat in result { stat.kind is :file and is_own_path(path, names) }
  }

  // It overlooks none of the site files that the folder lists.
  claim if succeeds {
    every io.Folder.list(_, _) returned entries {
      every entry in entries { is_found(result, entry, names) }
    }
  }

  var found = Map<Text, io.Stat>()
  if @folder.stat(rejects_file) is some(stat) and stat.kind is :file { found[rejects_file] = stat }

  if not @folder.exists(sites_folder) { return found }
  entries = @folder.list(sites_folder)
  for index, entry in entries {
    invariant every earlier in entries[..index] { is_found(found, earlier, names) }

    if entry.stat.kind is :file and sites.is_file_name(entry.name, names) {
      found["{sites_folder}/{entry.name}"] = entry.stat
    }
  }

  found
}

pub spec fn is_own_path(path: [u8], names: Set<Text>) -> Bool {
  path == "rejects.csv".bytes
    or (path.strip_prefix("sites/") is some(file)
      and file.strip_suffix(".csv") is some(name)
      and (sites.is_safe(name) or any given in names { given.bytes == name }))
}

pub spec fn is_report_path(path: [u8]) -> Bool {
  path == "summary.csv".bytes or path == "unknown.csv".bytes
}

spec fn is_found(found: Map<Text, io.Stat>, entry: io.Entry, names: Set<Text>) -> Bool {
  if entry.stat.kind is :file and sites.is_file_name(entry.name, names) {
    found.has("sites/".bytes + entry.name.bytes)
  }
}

// Appends the batch to its files, one open file at a time, and makes them durable.
pub fn Output.write(self, batch: Batch, edit progress: Checkpoint) {
  // It succeeds only if every append did, and a sync came after them.
  claim if succeeds { Output.append never failed and io.Folder.sync_all returned _ }
  claim before Output.append(_, _, _, _) { not io.Folder.sync_all called }

  // Each file grows by just its part of the batch, which was written where the file had ended.
  claim if succeeds { has_grown(old progress, progress, batch) }
  claim every target: Target {
    if succeeds {
      if batch.has(target) {
        is_appended(old progress, target, batch.bytes_for(target))
          and is_added(old progress, progress, target, batch.bytes_for(target))
      } else {
        is_left_alone(old progress, progress, target)
      }
    }
  }

  claim if succeeds { has_files_for(progress.files, batch) }

  // Nothing else is written.
  claim before Output.append(_, target, bytes, current) {
    bytes == batch.bytes_for(target)
      and current.header == old progress.header
      and is_left_alone(old progress, current, target)
  }

  // The sync covers each of those files, and the folders that have their names.
  claim if succeeds {
    any io.Folder.sync_all(_, paths) returned _ {
      paths.has("") and paths.has("sites") and every target: Target {
        if batch.has(target) { paths.has(expected.path(target)) }
      }
    }
  }

  var changed: List<Text> = ["", sites_folder, rejects_file]  // The folders may have new names.
  @append(:rejects, batch.rejects, edit progress)
  for name, bytes in batch.by_site {
    invariant identical(progress, Checkpoint { ..old progress, files: progress.files })
    invariant changed.has("") and changed.has("sites")
    invariant every target: Target {
      if batch.has(target) and not (target is :site(later) and _rest.has(later)) {
        is_appended(old progress, target, batch.bytes_for(target))
          and is_added(old progress, progress, target, batch.bytes_for(target))
          and changed.has(expected.path(target))
      } else {
        is_left_alone(old progress, progress, target)
      }
    }

    prove is_left_alone(old progress, progress, :site(name))
    prove batch.bytes_for(:site(name)) == bytes
    @append(:site(name), bytes, edit progress)
    changed.push(path_of(:site(name)))
  }

  @folder.sync_all(changed)
}

// Writes the batch, and then saves a checkpoint that covers it.
pub fn Output.commit(self, batch: Batch, edit progress: Checkpoint) {
  claim before io.Folder.save(_, _, _, _, _) { Output.write returned _ }
  claim before Output.save(_, saved) { has_grown(old progress, saved, batch) }
  claim if succeeds { has_grown(old progress, progress, batch) }
  claim if succeeds { has_files_for(progress.files, batch) }

  @write(batch, edit progress)
  @save(progress)
}

// Fails unless each of these files is in the folder, with just the size that was written.
pub fn Output.check_sizes_as_written(self, written: Files, names: Set<Text>) {
  claim if succeeds { are_sizes_as_written(written) }

  files = @find_files(names)
  for path, kept in written {
    stat = files.get(path) else fail @folder.error(path, :missing)
    if stat.size != kept.size { fail @folder.error(path, :changed) }
  }
}

// Returns true if the latest listing of the folder had these files at these sizes.
pub spec fn are_sizes_as_written(written: Files) -> Bool {
  last Output.find_files(_, _) returned files
    and every path, kept in written { files.has(path) and files[path].size == kept.size }
}

// Atomically replaces the checkpoint. The files that it covers have to be synced already.
pub fn Output.save(self, progress: Checkpoint) {
  claim before io.Folder.save(_, path, data, _, _) {
    path == "checkpoint" and data == checkpoint.encode(progress)
  }

  claim if succeeds { io.Folder.save returned _ }

  @folder.save(checkpoint_file, checkpoint.encode(progress))
}

// The summary vouches for the whole folder, so it's the last to come and the first to go. Each of
// these steps is durable before the next.
pub fn Output.save_reports(self, summary: [u8], unknown_codes: [u8]) {
  claim before io.Folder.save(_, path, _, _, _) {
    path == "unknown.csv" or has_saved_file("unknown.csv", unknown_codes)
  }

  claim if succeeds { has_saved_file("summary.csv", summary) }

  @folder.save(unknown_file, unknown_codes)
  @folder.save(summary_file, summary)
}

fn Output.withdraw_reports(self) {
  claim before io.Folder.remove(_, path, _) { path == "summary.csv" or has_removed("summary.csv") }

  @folder.remove(summary_file)
  @folder.remove(unknown_file)
}

pub spec fn has_withdrawn_reports() -> Bool {
  has_removed("summary.csv") and has_removed("unknown.csv")
}

spec fn has_removed(name: Str) -> Bool { io.Folder.remove(path: name, durable: true) returned _ }

spec fn has_saved_file(name: Str, contents: [u8]) -> Bool {
  io.Folder.save(path: name, data: contents, durable: true) returned _
}

pub fn path_of(target: Target) -> Text {
  claim result == expected.path(target)

  match target {
    :rejects => rejects_file
    :site(name) => "{sites_folder}/{sites.file_name(name)}"
  }
}

pub fn heading_of(target: Target, header: [u8]) -> [u8] {
  if target is :rejects { rejects_header.bytes } else { header }
}

// Returns true if `bytes` were written at the target's end.
spec fn is_appended(before: Checkpoint, target: Target, bytes: [u8]) -> Bool {
  path = expected.path(target)
  (before.files.has(path) or has_written(path, 0, expected.heading(before.header, target)))
    and has_written(path, expected.end_of(before, target), bytes)
}

spec fn has_written(path: [u8], offset: Int, bytes: [u8]) -> Bool {
  any io.File.write_at(file, at, data) returned _ {
    is_opened_as(file, path) and at == offset and data == bytes
  }
}

// A new file starts with its heading.
fn Output.append(self, target: Target, bytes: [u8], edit progress: Checkpoint) {
  claim before io.File.write_at(file, at, data) {
    is_opened_as(file, expected.path(target))
      and ((at == 0 and data == expected.heading(old progress.header, target))
        or (at == expected.end_of(old progress, target) and data == bytes))
  }

  claim if succeeds { is_appended(old progress, target, bytes) }
  claim if succeeds { is_added(old progress, progress, target, bytes) }
  claim identical(progress, Checkpoint { ..old progress, files: progress.files })
  claim every other: Target {
    other == target or is_left_alone(old progress, progress, other)
  }

  // Insisting on a new name stops two sites from sharing a file on a disk that ignores case.
  path = path_of(target)
  size = progress.files.get(path)?.size
  file = if size is none {
    @folder.create_new(path, replacing: none)
  } else {
    @folder.open_to_write(path, create: false)
  }

  if file.size() != (size else 0) { fail file.error(:changed) }
  heading = heading_of(target, progress.header)
  if size is none { file.write_at(0, heading) }
  file.write_at(size else heading.size, bytes)
  file.close()

  // The bytes are still in the processor's cache. Left to the batch's end, their CRC is much
  // slower.
  bookkeeping.add_bytes(target, bytes, edit progress)
}

// The last two are only for the guess in before_stages.stet.

pub fn Output.has_summary(self) -> Bool { @folder.exists(summary_file) }

// Returns true if any of the file's bytes in `from..to` is zero.
pub fn Output.has_zero(self, path: Str, from: Size, to: Size) -> Bool {
  @folder.open(path).read_exact(from, to - from) is some(bytes) and bytes.has(0)
}
