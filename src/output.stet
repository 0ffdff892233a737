// Watches what a command prints, and keeps only the end of it.
import printf
import system

const kept_bytes = 4096

pub type Output { awaited: List<u8>?, pub readonly has_awaited: Bool = false, tail: List<u8> = [] }

// `awaited` is from the command line, so it has escapes for any bytes that aren't UTF-8.
pub fn Output.new(awaited: Text?) -> Output {
  Output { awaited: awaited.map(text => system.raw_name_bytes(text)) }
}

pub fn Output.add(edit self, chunk: [u8]) {
  @tail.extend(chunk)
  if @awaited is some(bytes) and @tail.contains(bytes) { @has_awaited = true }

  // What's kept has to be long enough for the awaited text to be found across two chunks.
  @tail = copy @tail.last_items(max(kept_bytes, @awaited?.size else 0))
}

// Returns the last few lines that aren't blank, made safe to show in a terminal.
pub fn Output.last_lines(self) -> List<Text> {
  text = @tail.utf8_lossy()
  lines = text.lines().filter(line => not line.is_blank())
  lines.last_items(3).map(line => made_safe(line.first_bytes(200)))
}

// Tabs are kept, since they lay out stack traces and tables.
fn made_safe(line: Str) -> Text {
  line.split('\t').map(part => printf.replace_control_chars(part)).join("\t")
}
