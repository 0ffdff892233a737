// The folder that one run of the service has to itself: what's in it, and how to get it removed.
import file_details
import file_trees
import io
import system
import tasks
import unix
import ./litter { Link }

// `name` is its absolute path, with no links in it.
pub type Scratch { pub readonly path: Path, pub readonly name: Text }

pub fn Scratch.at(path: Path) -> Scratch { Scratch { path, name: io.real_path(path) } }

pub fn Scratch.make_removable(self) { _ = tasks.uncanceled(forever, () => @open_up()) }

// Everything in the scratch folder, and the links among that which lead to something in it.
pub data Files { paths: List<Text> = [], links: List<Link> = [] }

// The folders keep their permissions, so that the author's commands see what the service left.
pub fn Scratch.files(self) -> Files {
  opened = @open_up()
  links = opened.link_paths.filter_map(path => @link_at(path))
  @set_folder_modes(opened.old_modes)
  Files { paths: opened.paths, links }
}

// What's in the scratch folder, and the modes of the folders that had to be opened up.
data Opened {
  paths: List<Text> = [],
  link_paths: List<Text> = [],
  old_modes: Map<Text, Int> = Map(),
}

const owner_rights = 0o700

// A folder that the service made private or read-only could otherwise be neither searched nor
// removed.
fn Scratch.open_up(self) -> Opened {
  var opened = Opened {}
  top = file_details.metadata(@path, follow: true) else return opened
  if (top.mode & owner_rights) != owner_rights {
    file_details.chmod(@path, top.mode | owner_rights)
    opened.old_modes[""] = top.mode
  }

  // Unlike io.walk, this keeps the folders above open, which is much quicker in a deep tree.
  var latest_folder = top
  file_trees.walk_to_edit(@path, entry => {
    path = system.decode_file_name(entry.relative_path)
    if entry.event is :failed(reason) {
      // A work command that's still running may remove or replace a folder as it's being entered.
      is_gone = reason is :missing | :not_folder
        or (opened.paths.last() == path and is_no_longer(entry, latest_folder))
      if not is_gone { fail file_trees.error_at(entry, reason) }
    }

    :found(kind) = entry.event else return :enter
    if entry.name.is_empty() { return :enter }
    if kind is :folder and file_trees.metadata_of(entry) is some(folder) {
      latest_folder = folder
      if (folder.mode & owner_rights) != owner_rights {
        set_mode(entry, folder.mode | owner_rights)
        opened.old_modes[path] = folder.mode
      }
    }

    if kind is :link { opened.link_paths.push(path) }
    opened.paths.push(path)
    :enter
  })

  opened
}

// Each folder's is set on the way out of it, so that it may be one that can't be entered.
pub fn Scratch.set_folder_modes(self, modes: Map<Text, Int>) {
  if modes.is_empty() { return }
  file_trees.walk_to_edit(@path, entry => {
    if entry.event is :leaving(..)
        and modes.get(system.decode_file_name(entry.relative_path)) is some(mode) {
      set_mode(entry, mode)
    }

    :enter
  })
}

fn set_mode(entry: file_trees.WalkEntry, mode: Int) {
  if FileControl.chmod_in(entry.folder, entry.name, mode) is :failed(reason)
      and reason is not :missing {
    fail file_trees.error_at(entry, reason)
  }
}

fn is_no_longer(entry: file_trees.WalkEntry, folder: unix.Metadata) -> Bool {
  match FileInfo.stat(:below(entry.folder, entry.name), false) {
    :ok(now) => not now.is_same_file(folder) or now.kind is not :folder
    :failed(reason) => reason is :missing
  }
}

// Returns none if the link leads outside the scratch folder, to nothing, or round in a loop.
pub fn Scratch.link_at(self, path: Str) -> Link? {
  {
    end = io.real_path(@path_through_links(path))
    target = (try "{end}/".strip_prefix("{@name}/")).trim_suffix("/")
    Link { path, target, is_to_folder: (try io.stat(@path_through_links(path))).kind is :folder }
  } catch e {
    if e.reason is :denied | :missing | :not_folder | :invalid { return none } else { fail e }
  }
}

// This is only for looking, since it follows the service's links wherever they lead.
fn Scratch.path_through_links(self, name: Str) -> Path {
  inside = @path.inside(name) else panic("the name is of something in the scratch folder")
  inside.any_links()
}

// A look is also denied if a link on the way is removed just then, so a denial has to be repeated.
const denials_to_believe = 5

// Follows links on the way to `name`, but not one that has that name itself.
pub fn Scratch.find_file(self, name: Str) -> unix.Metadata? {
  var denials = 0
  loop {
    return file_details.metadata(@path_through_links(name), follow: false) catch e {
      // Where a folder above it should be, there's a link that goes round in a loop.
      if e.reason is :invalid { return none }
      if e.reason is not :denied { fail e }
      denials += 1
      if denials == denials_to_believe { fail e }
      continue
    }
  }
}
