// These tests run the real main on a simulated machine.
import server/scenarios { CommandResult, read_file, run_command, write_file }
import ./books
import ./reading

fn with_tool(scene: fn()) {
  files = [("few", "nave -> bell\n"), ("bad", "\nspire -> minaret\n")]
  scenarios.run(main, autostart: false, files: files.map(x => (x.0, x.1.bytes)), scene)
}

test "the program prints a picture, or saves the same one" with scenarios {
  with_tool(() => {
    printed = run_command("7 --rules few")
    expect printed.exit_code == 0 and printed.stdout.starts_with("<svg")
    expect run_command("7 --rules few --out page.svg") == CommandResult {}
    expect read_file("page.svg") == printed.stdout
    expect run_command("-7 --rules few").stdout != printed.stdout
  })
}

test "--notes gives the notes as text" with scenarios {
  with_tool(() => {
    lines = run_command("--rules few --notes").stdout.lines().map(line => "{line}")
    expect lines.size == 15 and lines[0].starts_with("Trial 1. Pothole, ")
    expect lines[0].contains("Added bell to nave as counterweight.")
  })
}

test "the picture and the notes are those of the seed and the rules that I gave" with scenarios {
  (argument, seed) = each(("", 1), ("7", 7), ("-7", -7))
  book = rules.parse("nave -> bell")
  trials = journey.tow(seed, book)
  with_tool(() => {
    expect run_command("--rules few {argument}").stdout == page.render(seed, book, trials)
    expect run_command("--notes --rules few {argument}").stdout.lines().map(line => "{line}")
      == notes.write(seed, trials).map(note => note.text())
  })
}

test "--print-rules hands over the standard rules to edit" with scenarios {
  with_tool(() => {
    expect run_command("--print-rules") == CommandResult { stdout: rules.standard_text }
    expect rules.standard_text.contains("first three bumps")
  })
}

test "bad input and lost output each have their message and exit code" with scenarios {
  with_tool(() => {
    bad = run_command("--rules bad --out page.svg")
    expect bad.exit_code == 2 and bad.stderr.starts_with("buttress: bad: line 2: `minaret` isn't")
    expect read_file("page.svg") is none
    expect run_command("--rules missing").exit_code == 2
    expect run_command("bishop").exit_code == 2
    expect run_command("--rules few --out few")
      == CommandResult { exit_code: 2, stderr: "buttress: --out would overwrite the rules\n" }
    expect run_command("--rules few --out no/folder.svg").exit_code == 1
  })
}

test "--print-rules doesn't put the standard rules over my own" with scenarios {
  with_tool(() => {
    refused = run_command("{each("", "9")} --rules few --print-rules --out few")
    expect read_file("few") == "nave -> bell\n"
    expect refused.exit_code == 2 and refused.stdout == "" and refused.stderr.contains("overwrite")
  })
}

test "a seed that's too large is refused, and the help doesn't promise otherwise" with scenarios {
  with_tool(() => {
    refused = run_command("9223372036854775808")
    expect refused.exit_code == 2 and refused.stdout == "" and refused.stderr.contains("range")
    expect not run_command("--help").stdout.contains("any whole number")
  })
}

test "the help gives the first and last seeds that are accepted" with scenarios {
  with_tool(() => {
    help = run_command("--help").stdout
    limits = help.words().filter_map(word => word.trim_chars(ascii_set(",;.")).to_int())
    expect limits.size == 2
    for (limit, outward) in [(limits[0], -1), (limits[1], 1)] {
      expect run_command("--rules few --notes {limit}").exit_code == 0
      expect run_command("--rules few --notes {i128(limit) + outward}").exit_code == 2
    }
  })
}

const street_664 = """
  pothole 27
  road hump 15
  level crossing 14
  kerb 16
  open manhole 20
  road hump 15
  low bridge 44.8
  pothole 22
  open manhole 27
  low bridge 49.5
  cobbles 6
  tram wires 54.1
  level crossing 6
  kerb 12

  """

// notes.tests has these notes word for word.
test "street 664 gives its own notes when it's written out, and so does its first half"
    with scenarios {
  with_tool(() => {
    usual = run_command("664 --notes").stdout
    write_file("my.street", street_664)
    expect run_command("664 --street my.street --notes") == CommandResult { stdout: usual }

    write_file("my.street", street_664.lines()[..7].join("\n"))
    arrival = "Arrived. 37 pieces on 10 wheels. All attached. Weight over wheels. Bishop still aboard. Only 82 cm off centre. One more buttress should do."
    expect run_command("664 --street my.street --notes")
      == CommandResult { stdout: "{usual.lines()[..7].join("\n")}\n{arrival}\n" }
  })
}

test "a mistake in a street is reported, and nothing is written" with scenarios {
  (text, message) = each(
    ("kerb\ntram wires 2.9\n", "line 2: a height is a number of metres from 3.0 to 999.9"),
    ("kerb\n".repeat(21), "line 21: a street has 1 to 20 hazards"),
    ("", "a street has 1 to 20 hazards"),
  )
  with_tool(() => {
    write_file("my.street", text)
    refused = run_command("5 --street my.street {each("", "--out page.svg")}")
    expect refused.exit_code == 2 and refused.stdout == "" and read_file("page.svg") is none
    expect refused.stderr.starts_with("buttress: my.street: {message}")
    expect run_command("--street missing").exit_code == 2
  })
}

test "--out never overwrites my street" with scenarios {
  options = each("", "--notes", "--print-rules", "--print-street", "--rules few")
  with_tool(() => {
    write_file("my.street", "kerb\n")
    expect run_command("5 --street my.street --out {each("my.street", "./my.street")} {options}")
      == CommandResult { exit_code: 2, stderr: "buttress: --out would overwrite the street\n" }
    expect read_file("my.street") == "kerb\n"
  })
}

test "--print-street gives the journey's street, with every figure and no comments" with scenarios {
  with_tool(() => {
    expect run_command("664 --print-street") == CommandResult { stdout: street_664 }

    write_file(
      "my.street",
      "# Mill Lane\r\ntram wires 999.9\r\n\r\n  low  bridge 24 # by the chip shop\r\npothole 100\r\nroad hump 1",
    )
    expect run_command("5 --street my.street --print-street")
      == CommandResult { stdout: "tram wires 999.9\nlow bridge 24.0\npothole 100\nroad hump 1\n" }
  })
}

test "--print-street doesn't go with --notes or --print-rules" with scenarios {
  other = each("--notes", "--print-rules")
  with_tool(() => {
    refused = run_command("--print-street {other} --out my.street")
    expect refused.exit_code == 2
      and refused.stderr.contains(other)
      and read_file("my.street") is none
  })
}

test "a printed street, given back, gives the same page" with scenarios {
  (start, own) = (each("17", "-3 --rules few"), each("", "--street my.street"))
  with_tool(() => {
    write_file(
      "my.street",
      "tram wires\nkerb\ncobbles 40\nroad hump\nlow bridge\npothole\ntram wires",
    )
    expect run_command("{start} {own} --print-street --out printed") == CommandResult {}
    again = run_command("{start} --street printed")
    expect again.stdout.starts_with("<svg") and again == run_command("{start} {own}")
  })
}

fn output_along(street_text: Str, arguments: Str) -> Text {
  write_file("my.street", street_text)
  result = run_command("{arguments} --street my.street")
  expect result.exit_code == 0 and result.stderr == ""
  result.stdout
}

const opening_rules = "nave -> buttress\nbuttress -> spire\nspire -> buttress buttress\n"

test "wires at a real height snag only what's pointed" with scenarios {
  with_tool(() => {
    expect output_along("tram wires 5.8\npothole 25\n", "5 --notes") == """
      Trial 1. Tram wires at 5.8 m. Lost nothing. Looked the other way.
      Trial 2. Pothole, 25 cm. Leaned 8.0° west. Added buttress, with small wheel. Now heavy to the east. Elegant, I think.
      Arrived. 3 pieces on 5 wheels. All attached. Weight over wheels. Bishop still aboard. Only 116 cm off centre. One more buttress should do.

      """

    write_file("my.rules", opening_rules)
    road = "pothole 25\nkerb 12\nroad hump 10\ntram wires 5.8\n"
    expect output_along(road, "664 --rules my.rules --notes") == """
      Trial 1. Pothole, 25 cm. Leaned 8.0° west. Added buttress, with small wheel. Now heavy to the east. A simple matter.
      Trial 2. Kerb, 12 cm. Leaned 2.6° east. Added spire to buttress as counterweight. Now heavy to the west. Quite usual.
      Trial 3. Road hump, 10 cm. Leaned 2.6° west. Spire needed 2 buttresses of its own. Now heavy to the east. This is normal.
      Trial 4. Tram wires at 5.8 m. Lost 3 pieces. Nothing grew back. Looked the other way.
      Arrived. 3 pieces on 5 wheels. All attached. Weight over wheels. Bishop still aboard. Only 88 cm off centre. One more buttress should do.

      """
  })
}

test "a bridge at 23.5 m spares the yard's tower, and one at 23.4 takes it off" with scenarios {
  with_tool(() => {
    expect output_along("low bridge 23.5\n", "5 --notes") == """
      Trial 1. Low bridge at 23.5 m. Lost nothing. Looked the other way.
      Arrived. 2 pieces on 4 wheels. All attached. Weight over wheels. Bishop still aboard. Only 194 cm off centre. One more buttress should do.

      """

    write_file("my.rules", opening_rules)
    expect output_along("low bridge 23.4\n", "5 --rules my.rules --notes") == """
      Trial 1. Low bridge at 23.4 m. Lost 1 piece. Nothing grew back. Looked the other way.
      Arrived. 1 piece on 4 wheels. All attached. Weight over wheels. Bishop still aboard. Only 0 cm off centre. One more buttress should do.

      """
  })
}

test "the convoy goes round a bridge below the nave's gable, and under one at 16.4 m"
    with scenarios {
  with_tool(() => {
    expect output_along("low bridge 11\n", "5 --notes") == """
      Trial 1. Low bridge at 11.0 m. That would have taken the nave, so went round. Looked the other way.
      Arrived. 2 pieces on 4 wheels. All attached. Weight over wheels. Bishop still aboard. Only 194 cm off centre. One more buttress should do.

      """

    expect output_along("pothole 22\nkerb 12\nroad hump 14\nlow bridge 16.3\n", "5 --notes") == """
      Trial 1. Pothole, 22 cm. Leaned 7.6° west. Added buttress, with small wheel. Now heavy to the east. Routine.
      Trial 2. Kerb, 12 cm. Leaned 2.2° east. Added spire to buttress as counterweight. Now heavy to the west. Elegant, I think.
      Trial 3. Road hump, 14 cm. Leaned 4.1° west. Spire needed 2 buttresses of its own. Now heavy to the east. Within tolerance.
      Trial 4. Low bridge at 16.3 m. That would have taken the nave, so went round. Held my breath.
      Arrived. 6 pieces on 7 wheels. All attached. Weight over wheels. Bishop still aboard. Only 322 cm off centre. One more buttress should do.

      """

    write_file("my.rules", opening_rules)
    expect output_along("low bridge 16.4\n", "5 --rules my.rules --notes") == """
      Trial 1. Low bridge at 16.4 m. Lost 1 piece. Nothing grew back. Looked the other way.
      Arrived. 1 piece on 4 wheels. All attached. Weight over wheels. Bishop still aboard. Only 0 cm off centre. One more buttress should do.

      """

    expect output_along("tram wires 12\n", "5 --notes") == """
      Trial 1. Tram wires at 12.0 m. Lost nothing. Looked the other way.
      Arrived. 2 pieces on 4 wheels. All attached. Weight over wheels. Bishop still aboard. Only 194 cm off centre. One more buttress should do.

      """
  })
}

test "low heights are printed with one decimal, and give the same page back" with scenarios {
  with_tool(() => {
    road = "tram wires 3\nlow bridge 23.9\nkerb 12\nlow bridge 18\n"
    expect output_along(road, "5 --print-street")
      == "tram wires 3.0\nlow bridge 23.9\nkerb 12\nlow bridge 18.0\n"

    longer = road + "low bridge 4.4\nlow bridge\npothole\ntram wires\n"
    printed = output_along(longer, "5 --print-street")
    expect printed.contains("low bridge 4.4\n")
    expect output_along(printed, "5") == output_along(longer, "5")
  })
}

test "a street with a bridge just below 24.0 m saves its page, with each sketch" with scenarios {
  with_tool(() => {
    expect output_along("kerb\nlow bridge 23.9\n", "5 --out page.svg") == ""
    labels = reading.labels_in(read_file("page.svg") else panic("it's saved")).map(label => label.0)
    expect labels.filter_map(label => label.to_int()) == [1, 2] and labels.has("bridge, 23.9 m")
  })
}

test "the standard rules are printed word for word" with scenarios {
  with_tool(() => {
    expect run_command("--print-rules").stdout == """
      # What sprouts from what. The first three rules are tried first, one in each of the
      # first three bumps. After that the seed chooses, so repeat a line to favour it.
      #
      # The pieces are: tower spire buttress arch chapel pinnacle gargoyle rose bell,
      # and the nave, of which there's only one.
      nave -> buttress
      buttress -> spire
      spire -> buttress buttress
      spire -> arch gargoyle
      buttress -> tower
      tower -> arch arch
      tower -> buttress chapel
      arch -> spire
      arch -> buttress chapel
      arch -> tower bell
      arch -> arch rose
      chapel -> pinnacle gargoyle
      gargoyle -> gargoyle

      # What grows back from the stump, where a bridge or a wire took a piece off.
      cut spire -> pinnacle spire pinnacle
      cut tower -> arch spire arch
      cut arch -> arch arch
      cut pinnacle -> pinnacle arch
      cut chapel -> tower pinnacle
      cut buttress -> arch arch
      cut gargoyle -> gargoyle gargoyle
      cut rose -> arch rose
      cut bell -> arch bell

      """
  })
}

test "a top-heavy building goes round the wires that would topple it" with scenarios {
  with_tool(() => {
    write_file("my.rules", books.top_heavy)
    expect run_command("2 --rules my.rules --notes").stdout == """
      Trial 1. Pothole, 24 cm. Leaned 7.8° west. Added tower. 2 new pieces in all. Still heavy to the west. A simple matter.
      Trial 2. Level crossing, 15 cm. Leaned 4.7° west. Added tower to arch as counterweight. Still heavy to the west. As anticipated.
      Trial 3. Cobbles, 5 cm. Leaned 2.6° west. Added spire to tower as counterweight. Now heavy to the east. This is normal.
      Trial 4. Open manhole, 26 cm. Leaned 6.1° east. Hung a bell on the tower, for structural reasons. 5 new pieces in all. Now heavy to the west. Bishop has not noticed.
      Trial 5. Kerb, 14 cm. Leaned 7.5° west. Added bell to correct previous bell. 7 new pieces in all. Still heavy to the west. Checked my sums. They are lovely.
      Trial 6. Low bridge at 43.6 m. Lost 3 pieces. Nothing grew back. Looked the other way.
      Trial 7. Road hump, 20 cm. Leaned 6.8° west. Added 5 bells. 9 new pieces in all. Now heavy to the east. Bishop has started on the psalms.
      Trial 8. Pothole, 24 cm. Leaned 8.7° east. Added 6 spires. 12 new pieces in all. Now heavy to the west. The slide rule is against me.
      Trial 9. Low bridge at 41.2 m. Lost 4 pieces. Nothing grew back. Had a biscuit.
      Trial 10. Cobbles, 12 cm. Leaned 8.3° west. Added 10 spires. 15 new pieces in all. Now heavy to the east. It is FINE.
      Trial 11. Open manhole, 24 cm. Leaned 11.8° east. Added 12 spires. 21 new pieces in all. Now heavy to the west. I went to COLLEGE.
      Trial 12. Tram wires at 35.2 m. That would have toppled it, so went round. Hummed.
      Trial 13. Kerb, 17 cm. Leaned 12.2° west. Added 12 bells. 23 new pieces in all. Now heavy to the east. I HAVE NAMED THEM ALL
      Trial 14. Road hump, 10 cm. Leaned 9.0° east. Added 7 spires. 13 new pieces in all. Now heavy to the west. FORGIVE ME, EUCLID
      Arrived. 104 pieces on 4 wheels. All attached. Weight over wheels. Bishop still aboard. Only 92 cm off centre. One more buttress should do.

      """
  })
}

test "with no seed and no `cut` rule, a bridge leaves a bare nave that sprouts again"
    with scenarios {
  with_tool(() => {
    write_file("my.rules", "nave -> spire\n")
    expect output_along(
      "pothole 20\nkerb 12\nlow bridge 17\ncobbles 8\n",
      "--rules my.rules --notes",
    ) == """
      Trial 1. Pothole, 20 cm. Leaned 7.3° west. Added spire to nave as ballast. Still heavy to the west. Routine.
      Trial 2. Kerb, 12 cm. Leaned 5.7° west. Added spire to nave as counterweight. Still heavy to the west. As anticipated.
      Trial 3. Low bridge at 17.0 m. Lost 3 pieces. Nothing grew back. Prayed.
      Trial 4. Cobbles, 8 cm. Leaned 1.0° east. Added spire to nave as counterweight. Now heavy to the west. Bishop has not noticed.
      Arrived. 2 pieces on 4 wheels. All attached. Weight over wheels. Bishop still aboard. Only 137 cm off centre. One more buttress should do.

      """
  })
}

test "two bells that the nave would hide still grow back" with scenarios {
  with_tool(() => {
    write_file("my.rules", "cut tower -> bell bell\n")
    expect output_along("low bridge 20\nkerb 12\n", "2 --rules my.rules --notes") == """
      Trial 1. Low bridge at 20.0 m. Lost 1 piece. 2 grew back. Bushier. Shall write to the council.
      Trial 2. Kerb, 12 cm. Leaned 1.7° west. Found nothing in the rules that helped. Had a biscuit.
      Arrived. 3 pieces on 4 wheels. All attached. Weight over wheels. Bishop still aboard. Only 10 cm off centre. One more buttress should do.

      """
  })
}

test "pieces that are lost give no stone back, to the end of the longest street" with scenarios {
  set_time_limit(120s)
  with_tool(() => {
    road = "{"cobbles 100\n".repeat(10)}low bridge 40\n{"kerb 12\n".repeat(8)}tram wires 30\n"
    expect output_along(road, "-7 --notes") == """
      Trial 1. Cobbles, 100 cm. Leaned 17.9° west. Added buttress, with small wheel. Now heavy to the east. A simple matter.
      Trial 2. Cobbles, 100 cm. Leaned 10.3° east. Added 4 arches. 9 new pieces in all. Now heavy to the west. Elegant, I think.
      Trial 3. Cobbles, 100 cm. Leaned 16.0° west. Added 4 buttresses. 8 new pieces in all. Still heavy to the west. Nearly there.
      Trial 4. Cobbles, 100 cm. Leaned 10.2° west. Added arch to correct previous arch. 27 new pieces in all. Now heavy to the east. Bishop has not noticed.
      Trial 5. Cobbles, 100 cm. Leaned 18.0° east. Hung a bell on the arch, for structural reasons. 51 new pieces in all. Now heavy to the west. Paused for tea.
      Trial 6. Cobbles, 100 cm. Leaned 22.3° west. Added chapel, 72.2 m up. No stairs. 72 new pieces in all. Now heavy to the east. It was in the plans. (Amend plans.)
      Trial 7. Cobbles, 100 cm. Leaned 19.9° east. Added caster, on a 33.9 m leg. 95 new pieces in all. Now heavy to the west. Slightly concerned.
      Trial 8. Cobbles, 100 cm. Leaned 14.8° west. Fitted a wheel 79.8 m above the road. 330 new pieces in all. Now heavy to the east. Mother said go into drains.
      Trial 9. Cobbles, 100 cm. Leaned 17.9° east. Added gargoyle to correct previous gargoyle. 407 new pieces in all. Now heavy to the west. Out of stone. I can hear it thinking.
      Trial 10. Cobbles, 100 cm. Leaned 16.1° west. Out of stone. Had a biscuit.
      Trial 11. Low bridge at 40.0 m. Lost 808 pieces. Nothing grew back. Out of stone. Looked the other way.
      Trial 12. Kerb, 12 cm. Leaned 1.5° west. Out of stone. Prayed.
      Trial 13. Kerb, 12 cm. Leaned 1.5° west. Out of stone. Looked the other way.
      Trial 14. Kerb, 12 cm. Leaned 1.5° west. Out of stone. Looked the other way.
      Trial 15. Kerb, 12 cm. Leaned 1.5° west. Out of stone. SCREAMED INTO MY HAT
      Trial 16. Kerb, 12 cm. Leaned 1.5° west. Out of stone. APOLOGISED TO THE ROAD
      Trial 17. Kerb, 12 cm. Leaned 1.5° west. Out of stone. AM HUMMING IN LATIN
      Trial 18. Kerb, 12 cm. Leaned 1.5° west. Out of stone. THE PENCIL WRITES ITSELF
      Trial 19. Kerb, 12 cm. Leaned 1.5° west. Out of stone. HAVE BAPTISED MY BOOTS
      Trial 20. Tram wires at 30.0 m. Lost 65 pieces. Nothing grew back. Out of stone. DING DONG DING DONG
      Arrived. 129 pieces on 6 wheels. All attached. Weight over wheels. Bishop still aboard. Only 244 cm off centre. One more buttress should do.

      """
  })
}

test "a chain of buttresses answers every bump" with scenarios {
  with_tool(() => {
    write_file("my.rules", "nave -> buttress\nbuttress -> buttress\n")
    road = "pothole 25\nkerb 12\nroad hump 10\ncobbles 8\nopen manhole 30\n"
    expect output_along(road, "3 --rules my.rules --notes") == """
      Trial 1. Pothole, 25 cm. Leaned 8.0° west. Added buttress, with small wheel. Now heavy to the east. That should do.
      Trial 2. Kerb, 12 cm. Leaned 2.4° east. Added buttress, with small wheel. Now heavy to the west. As anticipated.
      Trial 3. Road hump, 10 cm. Leaned 2.5° west. Added buttress, with small wheel. Now heavy to the east. Nearly there.
      Trial 4. Cobbles, 8 cm. Leaned 1.3° east. Added buttress to correct previous buttress. 5 new pieces in all. Now heavy to the west. The principle is sound.
      Trial 5. Open manhole, 30 cm. Leaned 5.0° west. Fitted a wheel 13.2 m above the road. 7 new pieces in all. Now heavy to the east. Bishop asks if it is meant to do that.
      Arrived. 17 pieces on 17 wheels. All attached. Weight over wheels. Bishop still aboard. Only 698 cm off centre. One more buttress should do.

      """
  })
}

test "an unknown piece is named, with a line number that counts comments" with scenarios {
  with_tool(() => {
    write_file("my.rules", "nave -> buttress\n# next\nspire -> minaret\n")
    refused = run_command("9 --rules my.rules")
    expect refused.exit_code == 2 and refused.stdout == ""
    expect refused.stderr.contains("line 3: `minaret`")
  })
}
