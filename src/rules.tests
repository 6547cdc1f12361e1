test "the standard rules open as the story does" {
  expect standard()[..3].map(rule => rule.text())
    == ["nave -> buttress", "buttress -> spire", "spire -> buttress buttress"]
}

test "spacing, comments and Windows files don't matter" {
  expect parse("\u{feff}# hello\r\n\r\n\tcut  spire->rose bell # why not\r\n")
    == [Rule { is_for_stump: true, from: :spire, shoots: [:rose, :bell] }]
  expect parse("").is_empty()
}

test "a mistake is reported with its line" {
  expect parse("\nspire buttress") fails BadRule { line_number: 2, mistake: :no_arrow }
  expect parse("-> bell") fails BadRule { mistake: :no_host, .. }
  expect parse("cut -> bell") fails BadRule { mistake: :no_host, .. }
  expect parse("spire tower -> bell") fails BadRule { mistake: :no_host, .. }
  expect parse("spire -> # bell") fails BadRule { mistake: :no_shoots, .. }
  expect parse("spire -> minaret") fails BadRule { mistake: :unknown_piece("minaret"), .. }
  expect parse("spire -> bell -> rose") fails BadRule { mistake: :unknown_piece("->"), .. }
  expect parse("spire -> nave") fails BadRule { mistake: :second_nave, .. }
  expect parse("cut nave -> bell") fails BadRule { mistake: :cut_nave, .. }
}

test "a rule reads back as it's written" (rule: Rule) {
  if rule.shoots.has(:nave) or (rule.is_for_stump and rule.from == :nave) {
    expect parse(rule.text()) fails BadRule { .. }
  } else {
    expect parse(rule.text()) == [rule]
  }
}

test "no text crashes the parser" (text: Text) {
  _ = parse(text) catch e {
    expect e.line_number >= 1
    return
  }
}

test "a comment doesn't swallow a file whose lines end in a bare CR" {
  expect parse(standard_text.replace("\n", "\r")) == standard()
}

table LineEnd | text: Str {
  unix        | "\n"
  windows     | "\r\n"
  classic_mac | "\r"
}

test "every line is read and counted, however it ends" (lines: List<(Kind?, Bool, LineEnd)>) {
  var text = "", book = List<Rule>()
  for (host, has_comment, end) in lines {
    if host is some(from) {
      book.push(Rule { is_for_stump: false, from, shoots: [:bell] })
      text.add("{from.name} -> bell")
    }

    // The space keeps one line's CR apart from the next line's LF.
    text.add(if has_comment { " # rose -> rose" } else { " " })
    text.add(end.text)
  }

  expect parse(text) == book
  expect parse(text + "minaret") fails BadRule { line_number: lines.size + 1, mistake: :no_arrow }
}
