// These tests run the real main on a simulated machine.
import server/scenarios { CommandResult, read_file, run_command, write_file }
import ./reading

fn with_tool(scene: fn()) {
  files = [("few", "nave -> bell\n"), ("bad", "\nspire -> minaret\n")]
  scenarios.run(main, autostart: false, files: files.map(x => (x.0, x.1.bytes)), scene)
}

test "it prints a picture, or saves the same one" with scenarios {
  with_tool(() => {
    printed = run_command("7 --rules few")
    expect printed.exit_code == 0 and printed.stdout.starts_with("<svg")
    expect run_command("7 --rules few --out page.svg") == CommandResult {}
    expect read_file("page.svg") == printed.stdout
    expect run_command("-7 --rules few").stdout != printed.stdout
  })
}

test "it gives the notes as text" with scenarios {
  with_tool(() => {
    lines = run_command("--rules few --notes").stdout.lines().map(line => "{line}")
    expect lines.size == 15 and lines[0].starts_with("Trial 1. Pothole, ")
    expect lines[0].contains("Added bell to nave as counterweight.")
  })
}

test "the picture and the notes are those of the seed and the rules that I gave" with scenarios {
  (argument, seed) = each(("", 1), ("7", 7), ("-7", -7))
  book = rules.parse("nave -> bell")
  trials = journey.tow(seed, book)
  with_tool(() => {
    expect run_command("--rules few {argument}").stdout == page.render(seed, book, trials)
    expect run_command("--notes --rules few {argument}").stdout.lines().map(line => "{line}")
      == notes.write(seed, trials).map(note => note.text())
  })
}

test "it hands over the standard rules to edit" with scenarios {
  with_tool(() => {
    expect run_command("--print-rules") == CommandResult { stdout: rules.standard_text }
    expect rules.standard_text.contains("first three bumps")
  })
}

test "bad input and lost output each have their message and exit code" with scenarios {
  with_tool(() => {
    bad = run_command("--rules bad --out page.svg")
    expect bad.exit_code == 2 and bad.stderr.starts_with("buttress: bad: line 2: `minaret` isn't")
    expect read_file("page.svg") is none
    expect run_command("--rules missing").exit_code == 2
    expect run_command("bishop").exit_code == 2
    expect run_command("--rules few --out few")
      == CommandResult { exit_code: 2, stderr: "buttress: --out would overwrite the rules\n" }
    expect run_command("--rules few --out no/folder.svg").exit_code == 1
  })
}

test "--print-rules doesn't put the standard rules over my own" with scenarios {
  with_tool(() => {
    refused = run_command("--print-rules --rules few --out few")
    expect read_file("few") == "nave -> bell\n"
    expect refused.exit_code == 2
  })
}

test "a seed that's too large is refused, and the help doesn't promise otherwise" with scenarios {
  with_tool(() => {
    refused = run_command("9223372036854775808")
    expect refused.exit_code == 2 and refused.stdout == "" and refused.stderr.contains("range")
    expect not run_command("--help").stdout.contains("any whole number")
  })
}

test "the help gives the first and last seeds that are accepted" with scenarios {
  with_tool(() => {
    help = run_command("--help").stdout
    limits = help.words().filter_map(word => word.trim_chars(ascii_set(",;.")).to_int())
    expect limits.size == 2
    for (limit, outward) in [(limits[0], -1), (limits[1], 1)] {
      expect run_command("--rules few --notes {limit}").exit_code == 0
      expect run_command("--rules few --notes {i128(limit) + outward}").exit_code == 2
    }
  })
}

const street_664 = """
  pothole 27
  road hump 15
  level crossing 14
  kerb 16
  open manhole 20
  road hump 15
  low bridge 44.8
  pothole 22
  open manhole 27
  low bridge 49.5
  cobbles 6
  tram wires 54.1
  level crossing 6
  kerb 12

  """

// notes.tests has these notes word for word.
test "street 664 gives its own notes when it's written out, and so does its first half"
    with scenarios {
  with_tool(() => {
    usual = run_command("664 --notes").stdout
    write_file("my.street", street_664)
    expect run_command("664 --street my.street --notes") == CommandResult { stdout: usual }

    write_file("my.street", street_664.lines()[..7].join("\n"))
    arrival = "Arrived. 37 pieces on 10 wheels. All attached. Weight over wheels. Bishop still aboard. Only 82 cm off centre. One more buttress should do."
    expect run_command("664 --street my.street --notes")
      == CommandResult { stdout: "{usual.lines()[..7].join("\n")}\n{arrival}\n" }
  })
}

test "a mistake in a street is reported, and nothing is written" with scenarios {
  (text, message) = each(
    ("kerb\ntram wires 2.9\n", "line 2: a height is a number of metres from 3.0 to 999.9"),
    ("kerb\n".repeat(21), "line 21: a street has 1 to 20 hazards"),
    ("", "a street has 1 to 20 hazards"),
  )
  with_tool(() => {
    write_file("my.street", text)
    refused = run_command("5 --street my.street {each("", "--out page.svg")}")
    expect refused.exit_code == 2 and refused.stdout == "" and read_file("page.svg") is none
    expect refused.stderr.starts_with("buttress: my.street: {message}")
    expect run_command("--street missing").exit_code == 2
  })
}

test "--out never overwrites my street" with scenarios {
  options = each("", "--notes", "--print-rules", "--print-street", "--rules few")
  with_tool(() => {
    write_file("my.street", "kerb\n")
    expect run_command("5 --street my.street --out {each("my.street", "./my.street")} {options}")
      == CommandResult { exit_code: 2, stderr: "buttress: --out would overwrite the street\n" }
    expect read_file("my.street") == "kerb\n"
  })
}

test "it prints the journey's street, with every figure and no comments" with scenarios {
  with_tool(() => {
    expect run_command("664 --print-street") == CommandResult { stdout: street_664 }

    write_file(
      "my.street",
      "# Mill Lane\r\ntram wires 999.9\r\n\r\n  low  bridge 24 # by the chip shop\r\npothole 100\r\nroad hump 1",
    )
    expect run_command("5 --street my.street --print-street")
      == CommandResult { stdout: "tram wires 999.9\nlow bridge 24.0\npothole 100\nroad hump 1\n" }
  })
}

test "--print-street doesn't go with --notes or --print-rules" with scenarios {
  other = each("--notes", "--print-rules")
  with_tool(() => {
    refused = run_command("--print-street {other} --out my.street")
    expect refused.exit_code == 2
      and refused.stderr.contains(other)
      and read_file("my.street") is none
  })
}

test "a printed street, given back, gives the same page" with scenarios {
  (start, own) = (each("17", "-3 --rules few"), each("", "--street my.street"))
  with_tool(() => {
    write_file(
      "my.street",
      "tram wires\nkerb\ncobbles 40\nroad hump\nlow bridge\npothole\ntram wires",
    )
    expect run_command("{start} {own} --print-street --out printed") == CommandResult {}
    again = run_command("{start} --street printed")
    expect again.stdout.starts_with("<svg") and again == run_command("{start} {own}")
  })
}

fn output_along(street_text: Str, arguments: Str) -> Text {
  write_file("my.street", street_text)
  result = run_command("{arguments} --street my.street")
  expect result.exit_code == 0 and result.stderr == ""
  result.stdout
}

const opening_rules = "nave -> buttress\nbuttress -> spire\nspire -> buttress buttress\n"

test "wires at a real height snag only what's pointed" with scenarios {
  with_tool(() => {
    expect output_along("tram wires 5.8\npothole 25\n", "5 --notes") == """
      Trial 1. Tram wires at 5.8 m. Lost nothing. Looked the other way.
      Trial 2. Pothole, 25 cm. Leaned 8.0° west. Added buttress, with small wheel. Now heavy to the east. Elegant, I think.
      Arrived. 3 pieces on 5 wheels. All attached. Weight over wheels. Bishop still aboard. Only 116 cm off centre. One more buttress should do.

      """

    write_file("my.rules", opening_rules)
    road = "pothole 25\nkerb 12\nroad hump 10\ntram wires 5.8\n"
    expect output_along(road, "664 --rules my.rules --notes") == """
      Trial 1. Pothole, 25 cm. Leaned 8.0° west. Added buttress, with small wheel. Now heavy to the east. A simple matter.
      Trial 2. Kerb, 12 cm. Leaned 2.6° east. Added spire to buttress as counterweight. Now heavy to the west. Quite usual.
      Trial 3. Road hump, 10 cm. Leaned 2.6° west. Spire needed 2 buttresses of its own. Now heavy to the east. This is normal.
      Trial 4. Tram wires at 5.8 m. Lost 3 pieces. Nothing grew back. Looked the other way.
      Arrived. 3 pieces on 5 wheels. All attached. Weight over wheels. Bishop still aboard. Only 88 cm off centre. One more buttress should do.

      """
  })
}

test "a bridge at 23.5 m spares the yard's tower, and one at 23.4 takes it off" with scenarios {
  with_tool(() => {
    expect output_along("low bridge 23.5\n", "5 --notes") == """
      Trial 1. Low bridge at 23.5 m. Lost nothing. Looked the other way.
      Arrived. 2 pieces on 4 wheels. All attached. Weight over wheels. Bishop still aboard. Only 194 cm off centre. One more buttress should do.

      """

    write_file("my.rules", opening_rules)
    expect output_along("low bridge 23.4\n", "5 --rules my.rules --notes") == """
      Trial 1. Low bridge at 23.4 m. Lost 1 piece. Nothing grew back. Looked the other way.
      Arrived. 1 piece on 4 wheels. All attached. Weight over wheels. Bishop still aboard. Only 0 cm off centre. One more buttress should do.

      """
  })
}

test "the convoy goes round a bridge below the nave's gable, and under one at 16.4 m"
    with scenarios {
  with_tool(() => {
    expect output_along("low bridge 11\n", "5 --notes") == """
      Trial 1. Low bridge at 11.0 m. That would have taken the nave, so went round. Looked the other way.
      Arrived. 2 pieces on 4 wheels. All attached. Weight over wheels. Bishop still aboard. Only 194 cm off centre. One more buttress should do.

      """

    expect output_along("pothole 22\nkerb 12\nroad hump 14\nlow bridge 16.3\n", "5 --notes") == """
      Trial 1. Pothole, 22 cm. Leaned 7.6° west. Added buttress, with small wheel. Now heavy to the east. Routine.
      Trial 2. Kerb, 12 cm. Leaned 2.2° east. Added spire to buttress as counterweight. Now heavy to the west. Elegant, I think.
      Trial 3. Road hump, 14 cm. Leaned 4.1° west. Spire needed 2 buttresses of its own. Now heavy to the east. Within tolerance.
      Trial 4. Low bridge at 16.3 m. That would have taken the nave, so went round. Held my breath.
      Arrived. 6 pieces on 7 wheels. All attached. Weight over wheels. Bishop still aboard. Only 322 cm off centre. One more buttress should do.

      """

    write_file("my.rules", opening_rules)
    expect output_along("low bridge 16.4\n", "5 --rules my.rules --notes") == """
      Trial 1. Low bridge at 16.4 m. Lost 1 piece. Nothing grew back. Looked the other way.
      Arrived. 1 piece on 4 wheels. All attached. Weight over wheels. Bishop still aboard. Only 0 cm off centre. One more buttress should do.

      """

    expect output_along("tram wires 12\n", "5 --notes") == """
      Trial 1. Tram wires at 12.0 m. Lost nothing. Looked the other way.
      Arrived. 2 pieces on 4 wheels. All attached. Weight over wheels. Bishop still aboard. Only 194 cm off centre. One more buttress should do.

      """
  })
}

test "low heights are printed with one decimal, and give the same page back" with scenarios {
  with_tool(() => {
    road = "tram wires 3\nlow bridge 23.9\nkerb 12\nlow bridge 18\n"
    expect output_along(road, "5 --print-street")
      == "tram wires 3.0\nlow bridge 23.9\nkerb 12\nlow bridge 18.0\n"

    longer = road + "low bridge 4.4\nlow bridge\npothole\ntram wires\n"
    printed = output_along(longer, "5 --print-street")
    expect printed.contains("low bridge 4.4\n")
    expect output_along(printed, "5") == output_along(longer, "5")
  })
}

test "a street with a bridge just below 24.0 m saves its page, with each sketch" with scenarios {
  with_tool(() => {
    expect output_along("kerb\nlow bridge 23.9\n", "5 --out page.svg") == ""
    labels = reading.labels_in(read_file("page.svg") else panic("it's saved")).map(label => label.0)
    expect labels.filter_map(label => label.to_int()) == [1, 2] and labels.has("bridge, 23.9 m")
  })
}
