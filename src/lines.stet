// What the files of rules and of streets have in common.

// `code` is what comes before any comment.
pub data Line { number: Int, code: Text }

// Returns the lines that say something. # starts a comment, and a line ends with LF, CR LF or CR.
pub fn with_code(text: Str) -> List<Line> {
  with_unix_ends = text.replace("\r\n", "\n").replace("\r", "\n")
  var found = List<Line>()
  for index, line in with_unix_ends.trim_prefix("\u{feff}").lines() {
    (code, _) = line.cut('#')
    if not code.is_blank() { found.push(Line { number: index + 1, code }) }
  }

  found
}
