// Keeps track of the files that came from the prepared folder, so that none is taken for a sign
// from the service. A copied ready file is refused, and a copied busy file shows neither work nor
// rest.
//
// A copy can come to be at a sign's path in three ways:
// - It was copied there. `fill` refuses such a ready file before the launch.
// - The service moves a folder above it, or links to that folder. `untouched_copy` knows it again.
// - The service links to the copy itself. `linked_copy` finds that, for the ready file alone.
import unix
import ./evidence { BusyFile }
import ./litter { ScratchPath }
import ./options { Options }
import ./prepared
import ./scratch { Scratch }

pub type Copies {
  from: Text = "",  // the prepared folder, as the author named it
  pub readonly paths: Set<Text> = Set(),
  namesakes: List<Namesake> = [],
}

// A copy whose last name is the ready file's or the busy file's, as it was before the launch.
data Namesake { path: Text, metadata: unix.Metadata }

// Copies in the prepared folder, if there is one.
pub fn fill(options: Options, scratch: Scratch) -> Copies {
  claim if options.from is none { succeeds and result.paths.is_empty() }
  claim if succeeds and options.from is some(folder) {
    last prepared.copy_into(target, source) returned made
      and identical(target, scratch)
      and identical(source, folder.path())
      and identical(result.paths, made)
  }

  // A file that the tester put there is never taken for the service's sign of being ready.
  claim if succeeds and options.ready is :file(path) { not result.paths.has(path.name) }

  from = options.from else return Copies {}
  paths = prepared.copy_into(scratch, from.path())

  // A service that was still starting could be counted as idle.
  if options.ready is :file(sign) and paths.has(sign.name) {
    fail old_ready_file(from.text(), sign.name)
  }

  namesakes = find_namesakes(options, scratch, paths)
  Copies { from: from.text(), paths, namesakes }
}

fn find_namesakes(options: Options, scratch: Scratch, paths: Set<Text>) -> List<Namesake> {
  var names = List<Text>()
  if options.ready is :file(sign) { names.push(last_name(sign.name)) }
  if options.busy_file is some(sign) { names.push(last_name(sign.name)) }
  paths.filter_map(path => {
    if not names.has(last_name(path)) { return none }
    Namesake { path, metadata: try scratch.find_file(path) }
  })
}

fn last_name(path: Str) -> Str { path.cut_last('/').1 else path }

// Whether the service has made its ready file. Fails if what's there is a copy.
pub fn Copies.finds_ready_file(self, scratch: Scratch, sign: ScratchPath) -> Bool {
  claim if succeeds and result {
    Scratch.find_file(_, sign.name) returned some(_)
      and Copies.untouched_copy returned none
      and Copies.linked_copy returned none
  }

  found = scratch.find_file(sign.name) else return false
  if (@untouched_copy(found) else @linked_copy(scratch, sign, found)) is some(path) {
    fail old_ready_file(@from, path)
  }

  true
}

pub fn Copies.look_at_busy_file(self, scratch: Scratch, sign: ScratchPath) -> BusyFile {
  claim if succeeds and result is :present {
    Scratch.find_file(_, sign.name) returned some(_) and Copies.untouched_copy returned none
  }

  found = scratch.find_file(sign.name) else return :absent
  if @untouched_copy(found) is none { :present } else { :copied }
}

// Returns the path that this was copied to, if it's a namesake that nobody has touched since.
fn Copies.untouched_copy(self, found: unix.Metadata) -> Text? {
  original = try @namesakes.first_where(namesake => {
    namesake.metadata.is_same_file(found) and namesake.metadata.changed == found.changed
  })

  original.path
}

// Returns the copied path that `sign` leads to through links, whether symbolic or hard.
fn Copies.linked_copy(self, scratch: Scratch, sign: ScratchPath, found: unix.Metadata) -> Text? {
  if found.kind is :file and found.links > 1 {
    for path in @paths {
      if scratch.find_file(path) is some(file) and file.is_same_file(found) { return path }
    }
  }

  // A link to a folder, such as the current release, is a sign in itself.
  link = try scratch.link_at(sign.name)
  is_own_sign = found.kind is :link and link.is_to_folder
  if @paths.has(link.target) and not is_own_sign { link.target } else { none }
}

fn old_ready_file(from: Str, path: Str) -> prepared.Unusable {
  prepared.Unusable.at(
    "{from.trim_suffix("/")}/{path}",
    "it's the --ready file, so the service would look ready before it had started",
  )
}
