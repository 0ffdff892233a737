fn declare(patterns: [Str]) -> List<Lasting> {
  patterns.map(pattern => Lasting.parse(pattern) else panic("the test's patterns are valid"))
}

fn litter_among(paths: Str, patterns: Str) -> Text {
  find(paths.words().map(path => copy path), declare(patterns.words().list()), Set()).join(" ")
}

test litter_among {
  "a.pid tmp tmp/x", ""                      => "a.pid tmp tmp/x"
  "data data/x data/x/y data2", "data"       => "data2"
  "data data/x", "./data/"                   => ""
  "data data/db data/db.tmp", "data/db"      => "data/db.tmp"
  "data other", "data/db"                    => "other"
  "a.db .b.db old old/c.db", "*.db"          => "old old/c.db"
  "a.db empty old old/c.db old/x", "**/*.db" => "empty old/x"
  "a[1] a[1]/x a1 a2", "a[1]"                => "a2"
  "log.1 log.1/x lock", "log.* state"        => "lock"
}

// The prepared folder had count, data and data/table.
fn litter_after_copy(paths: Str, patterns: Str) -> Text {
  copied = Set.of("count data data/table".words().map(path => copy path))
  find(paths.words().map(path => copy path), declare(patterns.words().list()), copied).join(" ")
}

test litter_after_copy {
  "count data data/table", ""           => ""
  "", ""                                => ""
  "count2 data data/junk table", ""     => "count2 data/junk table"
  "count count/x", ""                   => "count/x"
  "data data/junk junk", "data"         => "junk"
  "data data/a.db data/junk", "**/*.db" => "data/junk"
}

// `current` is a link to the folder old/v1, `top` to the scratch folder and `pid` to a file.
fn litter_with_links(patterns: Str) -> Text {
  paths = "a.pid current old old/v1 old/v1/db pid top".words().map(path => copy path)
  links = [
    Link { path: "current", target: "old/v1", is_to_folder: true },
    Link { path: "top", target: "", is_to_folder: true },
    Link { path: "pid", target: "a.pid", is_to_folder: false },
  ]
  find(paths, through_links(declare(patterns.words().list()), links), Set()).join(" ")
}

test litter_with_links {
  "current"        => "a.pid pid top"
  "c*/d?"          => "a.pid pid top"
  "current/absent" => "a.pid old/v1/db pid top"
  "top/current/db" => "a.pid pid"
  "pid"            => "current old old/v1 old/v1/db top"
  "p*/db"          => "a.pid current old old/v1 old/v1/db pid top"
  "**/db"          => "a.pid current pid top"
  "top"            => "a.pid current old old/v1 old/v1/db pid"
}

test "a declaration has to be inside the scratch folder" {
  expect Lasting.parse(each("", ".", "/var/data", "../data", "a/../b", `a\`)) is none
}

table Name {
  a
  b
  ab
}

type Names = List<Name> where 1 <= it.size <= 3

fn path_of(names: [Name]) -> Text { names.map(name => name.name).join("/") }

fn is_inside(inner: [Name], outer: [Name]) -> Bool { inner.first_items(outer.size) == outer }

test "litter is what wasn't copied, and is neither inside nor above a declared path" (
  files: List<Names>,
  kept: List<Names>,
  prepared: List<Names>,
) {
  expected = files.filter(file => not kept.any(k => is_inside(file, k) or is_inside(k, file)))
  declared = kept.flat_map(names => declare([path_of(names)]))
  paths = files.map(file => path_of(file))
  expect find(paths, declared, Set()) == expected.map(file => path_of(file))

  made = expected.filter(file => not prepared.has(file))
  copied = Set.of(prepared.map(file => path_of(file)))
  expect find(paths, declared, copied) == made.map(file => path_of(file))
}
