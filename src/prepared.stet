// Copies the author's prepared folder into a scratch folder.
import file_details
import file_trees
import io
import system

// Why the prepared folder can't be used. It names the path at fault.
pub data Unusable { problem: Text }

// The paths that were copied, and the modes that the folders among them have yet to be given.
pub data Copied { paths: Set<Text> = Set(), folder_modes: Map<Text, Int> = Map() }

// Making a scratch folder in the prepared one would change it, and the copy would never end.
pub fn check_is_apart(from: Path) {
  name = io.Folder.open_to_read(from).name catch failure { fail Unusable { problem: "{failure}" } }

  // io.is_within would need the right to edit the prepared folder.
  top = io.real_path(from)
  if top == "/" or "{io.real_path(io.temp_folder())}/".starts_with("{top}/") {
    fail Unusable {
      problem: "\"{name}\": the scratch folders would be made in it. Set TMPDIR to a folder outside it",
    }
  }
}

pub fn copy_into(scratch: Path, from: Path) -> Copied {
  target = io.Folder.open_to_edit(scratch)
  copy_tree(io.Folder.open_to_read(from), target) catch io.Error(failure) {
    fail Unusable { problem: "{failure}" }
  }
}

fn copy_tree(source: io.Folder, target: io.Folder) -> Copied {
  var copied = Copied {}
  file_trees.walk_in(source, entry => {
    path = system.decode_file_name(entry.relative_path)
    if entry.event is :failed(reason) { fail source.error(path, reason) }
    if entry.event is not :found(_) or path.is_empty() { return :enter }

    original = file_details.metadata_in(source, path) else fail source.error(path, :missing)
    match original.kind {
      :folder => {
        target.make_folders(path, durable: false)
        copied.folder_modes[path] = original.mode
      }
      :file => copy_file(source.open(path), target.create_new(path, replacing: none), original.mode)
      else => {
        kind = original.kind.name.replace("_", " ")
        fail Unusable {
          problem: "\"{source.name_of(path)}\": it's a {kind}, and not a folder or a regular file",
        }
      }
    }

    copied.paths.add(path)
    :enter
  })

  copied
}

fn copy_file(source: io.File, take target: io.File, mode: Int) {
  source.read_with(chunk => target.add(chunk))

  // This comes last, since a write clears a set-user-ID bit.
  file_details.set_metadata(target, mode: mode)
  target.close()
}
