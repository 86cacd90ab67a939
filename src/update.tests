fn alone(path: Str) -> Entry { Entry { path, group: none } }

fn marked(path: Str) -> Entry { Entry { path, group: none, is_marked_new: true } }

test "a heading groups the files below it, up to the next heading" {
  update = """
    # January
    notice.txt
    [pump manual]
      manuals/pump 2.pdf

      manuals/pump.idx
    [ codes ]
    /srv/codes.db
    [pump manual]
    ./[draft]
    """
  expect parse(update) == [
    alone("notice.txt"),
    Entry { path: "manuals/pump 2.pdf", group: "pump manual" },
    Entry { path: "manuals/pump.idx", group: "pump manual" },
    Entry { path: "/srv/codes.db", group: "codes" },
    Entry { path: "./[draft]", group: "pump manual" },
  ]
}

test "a list that was written on Windows reads the same" {
  expect parse("\u{feff}a\r\nb\r\n") == [alone("a"), alone("b")]
}

test "lists from Windows can be joined, though each begins with a byte-order mark" {
  expect parse("\u{feff}a\r\n\u{feff}b\r\n\u{feff}[codes]\r\nc\r\n")
    == [alone("a"), alone("b"), Entry { path: "c", group: "codes" }]
}

test "a name that isn't UTF-8 keeps its bytes" {
  expect system.encode_file_name(parse([0x61, 0xe9, '\n'])[0].path) is some([0x61, 0xe9])
}

test "any name can be written in quotes" (name: Text) {
  if name.is_empty() { return }
  expect parse(json.quote(name)) == [alone(system.decode_file_name(name))]
  expect parse("+ {json.quote(name)}") == [marked(system.decode_file_name(name))]
}

test "a plus and spaces mark their own line's path as new" {
  mark = each("+ ", "+    ", " \t+ ", "\u{feff}+ ")
  path = each("pump 2.pdf", "+x", "a + b", "a # b")
  expect parse("{mark}{path}\r\nb") == [marked(path), alone("b")]
  expect parse("[pump]\n{mark}{path}") == [Entry { path, group: "pump", is_marked_new: true }]
}

test "any other plus is part of a name" {
  name = each("+x", "++ x", "+\tx", "x + y")
  expect parse(name) == [alone(name)]
  expect parse(`"+ x"`) == [alone("+ x")] and parse(`"+"`) == [alone("+")]
}

test "a mark has to be followed by a path" {
  line = each("+", "  +", "+ ", "+   ", "+ [codes]", "+ [codes", "+ # note", "+ +", "+  + x")
  expect parse("a\n{line}{each("", "\n", "\r\nb")}") fails InvalidLine {
    line_number: 2,
    problem: :bad_mark,
  }
}

test "a marked path that could be misread is refused, as any other is" {
  line = each("+\t", "+ \t", "+ a ", "+ \ta", "+ \t# note", "+ \u{feff}a", `+ "a`, `+ ""`)
  expect parse("a\n{line}") fails InvalidLine { line_number: 2, .. }
}

test "a line that could be misread is refused" {
  expect parse("a\n{each("[pump", "[]", "[ ]", "[a] b", "[a]/[b]")}") fails InvalidLine {
    line_number: 2,
    problem: :bad_heading,
  }

  expect parse(each(`"a`, `""`, `"a" "b"`)) fails InvalidLine { problem: :bad_quotes, .. }
  expect parse(each(`"caf\udce9"`, `"\ud83d"`)) fails InvalidLine { problem: :bad_quotes, .. }
  expect parse(each("a ", "a\t\n")) fails InvalidLine { problem: :trailing_space, .. }
}

test "a character that can't be seen never makes a line name another file" {
  unseen = each("\u{a0}", "\u{85}", "\u{2003}", "\u{3000}", "\u{200b}", "\u{200e}", "\u{feff}", " ")
  plain = each("pump.pdf", "[pump]")
  line = each("{unseen}{plain}", "  {unseen}{plain}", "{plain}{unseen}")
  entries = parse("a\n{line}\nb") catch e {
    expect e.line_number == 2
    return
  }

  expect entries == parse("a\n{plain}\nb")
}

test "no input panics" (contents: List<u8>) {
  _ = parse(contents) catch _ {}
}
