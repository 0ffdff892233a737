// Copies the author's prepared folder into a scratch folder.
import file_details
import file_trees
import io
import system
import tasks
import unix
import ./scratch { Scratch }

// Why the prepared folder can't be used. It names the path at fault.
pub data Unusable { problem: Text }

pub fn Unusable.at(path: Str, why: Str) -> Unusable { Unusable { problem: "\"{path}\": {why}" } }

// Making a scratch folder in the prepared one would change it, and the copy would never end.
pub fn check_is_apart(from: Path) {
  name = io.Folder.open_to_read(from).name catch failure { fail Unusable { problem: "{failure}" } }

  // io.is_within would need the right to edit the prepared folder.
  top = io.real_path(from)
  if top == "/" or "{io.real_path(io.temp_folder())}/".starts_with("{top}/") {
    fail Unusable.at(name, "the scratch folders would be made in it. Set TMPDIR to one outside it")
  }
}

// Returns the paths that were copied.
pub fn copy_into(scratch: Scratch, from: Path) -> Set<Text> {
  // No change can be made through a folder that was opened to read.
  claim before io.Folder.open_to_edit(opened) { identical(opened, scratch.path) }

  copied = copy_tree(io.Folder.open_to_read(from), scratch.path) catch io.Error(failure) {
    fail Unusable { problem: "{failure}" }
  }

  // Otherwise a service that syncs its data would be timed on writing out the copy.
  io.sync_tree(scratch.path)

  // This comes last, since a folder's mode may keep it from being filled or synced.
  scratch.set_folder_modes(copied.folder_modes)
  copied.paths
}

// The paths that were copied, and the modes that the folders among them have yet to be given.
data Copied { paths: Set<Text> = Set(), folder_modes: Map<Text, Int> = Map() }

fn copy_tree(source: io.Folder, scratch: Path) -> Copied {
  var copied = Copied {}

  // The folder that's being filled stays open, which is much quicker in a deep tree.
  var folder = open_below(scratch, ""), folder_path = ""
  file_trees.walk_in(source, entry => {
    path = system.decode_file_name(entry.relative_path)
    if not tasks.yield_now() { fail source.error(path, :canceled) }
    if entry.event is :failed(reason) { fail source.error(path, reason) }
    if entry.event is not :found(_) or path.is_empty() { return :enter }

    name = system.decode_file_name(entry.name)
    parent = path.trim_suffix(name).trim_suffix("/")
    if parent != folder_path {
      folder = open_below(scratch, parent)
      folder_path = copy parent
    }

    (original, contents) = look_at(entry, source.name_of(path))
    if contents is some(file) {
      copy_file(file, original, folder.create_new(name, replacing: none))
    } else if original.kind is :folder {
      folder.make_folders(name, durable: false)
      folder = folder.subfolder(name)
      folder_path = path
      copied.folder_modes[path] = original.mode
    } else {
      kind = original.kind.name.replace("_", " ")
      fail Unusable.at(source.name_of(path), "it's a {kind}, and not a folder or a regular file")
    }

    copied.paths.add(path)
    :enter
  })

  copied
}

fn open_below(scratch: Path, path: Str) -> io.Folder {
  top = io.Folder.open_to_edit(scratch)
  if path.is_empty() { top } else { top.subfolder(path) }
}

// Opens the entry too, if it's a regular file. The walk's own failures leave out the prepared
// folder's name, so these get `full_name`.
fn look_at(entry: file_trees.WalkEntry, full_name: Str) -> (unix.Metadata, io.File?) {
  {
    metadata = file_trees.metadata_of(entry) else fail file_trees.error_at(entry, :missing)
    if metadata.kind is not :file { return (metadata, none) }
    file = file_trees.open_entry(entry) else fail file_trees.error_at(entry, :missing)
    (metadata, some(io.File.of(file.into_handle(), full_name)))
  } catch failure {
    fail io.Error { path: full_name, reason: failure.reason }
  }
}

fn copy_file(source: io.File, original: unix.Metadata, take target: io.File) {
  // A database's file may be mostly holes, and far larger than the disk.
  has_holes = original.blocks < original.size / 512
  var at = 0
  source.read_with(chunk => {
    if not tasks.yield_now() { fail source.error(:canceled) }
    if not (has_holes and is_all_zeros(chunk)) { target.write_at(at, chunk) }
    at += chunk.size
  })

  if has_holes { target.resize(at) }

  // This comes last, since a write clears a set-user-ID bit.
  file_details.set_metadata(target, mode: original.mode)
  target.close()
}

// Comparing the bytes with their neighbors all at once is several times quicker than a loop.
fn is_all_zeros(bytes: [u8]) -> Bool {
  bytes.is_empty() or (bytes[0] == 0 and bytes[1..] == bytes[..bytes.size - 1])
}
