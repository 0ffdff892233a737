// Tells litter from the lasting data that the author declared.
import glob
import system

// A path in the scratch folder, such as data/log, with no leading ./ or trailing slash.
pub type ScratchPath { pub readonly name: Text }

ScratchPath is Shown {
  fn text(self) -> Text { @name }
}

pub ScratchPath is FromText {
  misfit = "must be a path inside the scratch folder, with no .. or leading /"

  fn read(text: Str) -> ScratchPath? { ScratchPath.parse(text) }
}

pub fn ScratchPath.parse(text: Str) -> ScratchPath? {
  names = text.split('/').filter(name => name != "" and name != ".")
  if text.starts_with("/") or names.is_empty() or names.has("..") { return none }
  ScratchPath { name: names.join("/") }
}

// A declaration of lasting data. It's both a pattern and a plain path, so that a file that's really
// named a[1] is covered by its own name.
pub type Lasting { pub readonly path: Text, pattern: glob.Pattern? }

Lasting is Shown {
  fn text(self) -> Text { @path }
}

pub Lasting is FromText {
  misfit = "must be a path or a pattern inside the scratch folder, with no .. or leading /"

  fn read(text: Str) -> Lasting? { Lasting.parse(text) }
}

pub fn Lasting.parse(text: Str) -> Lasting? {
  path = (try ScratchPath.parse(text)).name

  // Without the ./, a pattern would match that name in every folder.
  pattern = glob.Pattern.read("./{path}", glob.Options {}) catch glob.Error(_) { return none }
  Lasting { path, pattern }
}

// Declares `rest` in a folder whose own name isn't a pattern. Either may be empty.
fn Lasting.within(folder: Str, rest: Str) -> Lasting {
  if rest.is_empty() { return Lasting { path: folder, pattern: none } }
  start = if folder.is_empty() { "." } else { glob.escape_path(folder) }
  options = glob.Options { max_pattern_bytes: system.no_limit }
  Lasting {
    path: if folder.is_empty() { copy rest } else { "{folder}/{rest}" },
    pattern: some(glob.Pattern.read("{start}/{rest}", options)) catch glob.Error(_) { none },
  }
}

fn Lasting.names(self, path: Str) -> Bool {
  path == @path or (@pattern is some(pattern) and pattern.matches(path))
}

// A symbolic link, and the path in the scratch folder at which it ends up. The top is "".
pub data Link { path: Text, target: Text, is_to_folder: Bool }

// Returns the declarations, and adds what they lead to through links. So if `current` is a link to
// v1, current/db declares v1/db too.
pub fn through_links(declared: [Lasting], links: [Link]) -> List<Lasting> {
  claim result.size >= declared.size and identical(result[..declared.size], declared)

  var reached = Set<(Text, Text)>()
  for lasting in declared { follow("", lasting.path, links, edit reached) }
  declared + reached.map(((folder, rest)) => Lasting.within(folder, rest))
}

// Adds each link that `path` names or goes through from `folder`, and its target with what's then
// left of `path`.
fn follow(folder: Str, path: Str, links: [Link], edit reached: Set<(Text, Text)>) {
  names = path.split('/').list()
  for count in 1..=names.size {
    head = names[..count].join("/")
    rest = names[count..].join("/")

    // As in a shell, ** doesn't go through links.
    if names[count - 1] == "**" and not rest.is_empty() { continue }
    part = Lasting.within(folder, head)
    for link in links {
      if not part.names(link.path) or not (link.is_to_folder or rest.is_empty()) { continue }
      reached.add((link.path, ""))
      if reached.add((link.target, rest)) and not rest.is_empty() {
        follow(link.target, rest, links, edit reached)
      }
    }
  }
}

// Whether it names this path, or a folder that the path is in.
fn Lasting.covers(self, path: Str) -> Bool {
  claim result == is_declared(self, path)

  for at in 0..path.size {
    if path[at] == '/' and @names(path[..at]) { return true }
  }

  @names(path)
}

spec fn is_declared(lasting: Lasting, path: Str) -> Bool {
  lasting.names(path) or any end in 0..path.size { path[end] == '/' and lasting.names(path[..end]) }
}

spec fn is_kept(declared: [Lasting], path: Str) -> Bool {
  declared.any(lasting => is_declared(lasting, path))
}

spec fn is_above(folder: Str, path: Str) -> Bool {
  folder.size < path.size and path[folder.size] == '/' and path.bytes[..folder.size] == folder.bytes
}

spec fn holds_lasting_data(paths: [Text], declared: [Lasting], folder: Str) -> Bool {
  paths.any(path => is_kept(declared, path) and is_above(folder, path))
    or declared.any(lasting => is_above(folder, lasting.path))
}

// Returns the folders that lasting data is in, or was declared to be in.
fn folders_of_lasting_data(paths: [Text], declared: [Lasting]) -> Set<Text> {
  claim every folder in result { holds_lasting_data(paths, declared, folder) }

  var folders = Set<Text>()
  kept = paths.filter(path => declared.any(lasting => lasting.covers(path)))
  for path in kept + declared.map(lasting => lasting.path) {
    for at in 0..path.size {
      if path[at] == '/' { folders.add(path[..at]) }
    }
  }

  folders
}

// Returns the litter among `paths`, which are all the files and folders in the scratch folder.
// `copied` has the paths that came from the prepared folder.
pub fn find(paths: [Text], declared: [Lasting], copied: Set<Text>) -> List<Text> {
  claim every path in result {
    paths.has(path) and every lasting in declared { not is_declared(lasting, path) }
  }

  claim every path in result { not copied.has(path) }

  // All the rest is litter, but for the folders that lasting data is in, or was declared to be in.
  claim every path in paths {
    result.has(path)
      or copied.has(path)
      or is_kept(declared, path)
      or holds_lasting_data(paths, declared, path)
  }

  // A name that the author spelled out is safe, whatever it means as a pattern.
  claim every lasting in declared { not result.has(lasting.path) }

  folders = folders_of_lasting_data(paths, declared)
  paths.filter(path => {
    not (copied.has(path) or folders.has(path) or declared.any(lasting => lasting.covers(path)))
  })
}
