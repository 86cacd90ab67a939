// Reads the list of files in an update. README.md describes the format.
import json
import system
import unicode

pub data Entry { path: Text, group: Text?, is_marked_new: Bool = false }

pub table Problem | message: LogLine {
  bad_heading     | "expected a group's name in brackets, such as [pump manual]"
  bad_quotes      | "expected one path in quotes, written as a JSON string"
  bad_mark        | "expected a path after the +, in quotes if it looks like something else"
  trailing_space  | "the path ends with a space, so remove that or put the path in quotes"
  invisible_end   | "the path has an invisible character at one end, so remove that or quote it"
}

pub data InvalidLine { line_number: Int, problem: Problem }

pub InvalidLine is Shown {
  fn text(self) -> LogLine { "line {@line_number}: {@problem.message}" }
}

pub fn parse(contents: [u8]) -> List<Entry> {
  // File names needn't be UTF-8, and this keeps their bytes.
  text = system.decode_file_name(contents)
  var entries = List<Entry>(), group: Text? = none
  for index, indented in text.lines() {
    // If lists have been joined, each may begin with a byte-order mark.
    line = indented.trim_prefix("\u{feff}").trim_start()
    if line.is_empty() or line.starts_with("#") { continue }

    {
      if line.starts_with("[") {
        group = parse_heading(line)
      } else if begins_with_mark(line) {
        entries.push(Entry { path: parse_marked_path(line), group, is_marked_new: true })
      } else {
        entries.push(Entry { path: parse_path(line), group })
      }
    } catch problem {
      fail InvalidLine { line_number: index + 1, problem }
    }
  }

  entries
}

fn parse_heading(line: Str) -> Text {
  (name, some("")) = line.trim_end().trim_prefix("[").cut(']') else fail Problem.bad_heading
  if name.is_blank() { fail Problem.bad_heading }
  name.trim()
}

fn begins_with_mark(line: Str) -> Bool { line == "+" or line.starts_with("+ ") }

fn parse_marked_path(line: Str) -> Text {
  rest = line[line.skip(1, " ")..]
  if rest.is_empty() or rest.starts_with("[") or rest.starts_with("#") or begins_with_mark(rest) {
    fail Problem.bad_mark
  }

  parse_path(rest)
}

fn parse_path(line: Str) -> Text {
  if line.starts_with("\"") {
    path = json.try_decode<Text>(line) else fail Problem.bad_quotes
    if path.is_empty() or json.has_lone_surrogate(line) { fail Problem.bad_quotes }
    return path
  }

  // To keep the space or to drop it would be a guess, and a wrong guess checks the wrong file.
  if line != line.trim_end() { fail Problem.trailing_space }
  if line != unicode.trim_where(line, c => c.is_space() or unicode.is_default_ignorable(c)) {
    fail Problem.invisible_end
  }

  line
}
