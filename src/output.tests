test "the awaited text is found wherever the chunks are cut, and isn't forgotten" {
  var output = Output.new("is ready")
  printed = "noise ".repeat(1000) + "it is ready\n"
  cut = printed.size - each(2..12)
  output.add(printed[..cut])
  expect not output.has_awaited
  output.add(printed[cut..])
  output.add("noise ".repeat(1000))
  expect output.has_awaited
}

test "the last lines can't control the terminal" {
  var output = Output.new(none)
  output.add("a\nb\n\nc\nd\u{1b}[2J\n")
  expect output.last_lines() == ["b", "c", "d\u{fffd}[2J"]
}

test "a line keeps its tabs and plain characters, and every other control character is replaced" {
  byte = u8(each(0..128))
  if byte == '\n' { return }
  var output = Output.new(none)
  output.add(concat([[byte], "a", [byte], "b\n"]))
  shown = if byte == '\t' or ' ' <= byte <= '~' { "{Char(byte)}" } else { "\u{fffd}" }
  expect output.last_lines() == ["{shown}a{shown}b"]
}
