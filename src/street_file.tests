test "every hazard is read, with or without its figure" {
  text = """
    pothole 25      # centimetres
    cobbles 1
    kerb 100
    open manhole
    level crossing
    road hump
    low bridge 31.5 # metres
    tram wires
    """
  expect parse(text) == [
    :underfoot(:pothole, 25),
    :underfoot(:cobbles, 1),
    :underfoot(:kerb, 100),
    :underfoot(:manhole, none),
    :underfoot(:crossing, none),
    :underfoot(:hump, none),
    :overhead(:bridge, 315),
    :overhead(:wires, none),
  ]
}

test "spacing, comments and line ends don't matter" {
  text = "\u{feff}# Mill Lane\n\ttram\twires 999.9 \n\n  low  bridge 24# by the chip shop"
  expect parse(text.replace("\n", each("\n", "\r\n", "\r")))
    == [:overhead(:wires, 9999), :overhead(:bridge, 240)]
}

const not_figures: List<Text> = ["-25", "+25", "25 25", "25cm", "25 m", "2e1", "2_5", "25,5", "x"]

test "a size is a whole number from 1 to 100" {
  figure = each(not_figures + ["0", "101", "25.0", "9".repeat(30)])
  expect parse("\nkerb {figure}") fails BadStreet { line_number: 2, mistake: :bad_size }
}

test "a height is from 3.0 to 999.9, with at most one decimal" {
  figure =
    each(not_figures + ["2.9", "0", "1000", "31.50", "31.", ".5", "3.1.5", "31.-", "9".repeat(30)])
  expect parse("\ntram wires {figure}") fails BadStreet { line_number: 2, mistake: :bad_height }
}

test "a hazard goes by its whole name" {
  line = each("ford", "bridge 30", "manhole", "Kerb", "kerbs", "kerb10", "low", "25")
  expect parse("kerb\n# next\n{line}") fails BadStreet { line_number: 3, mistake: :unknown_hazard }
}

test "a street has 1 to 20 hazards" {
  expect parse("kerb\n\n".repeat(20)).size == 20
  expect parse("kerb\n\n".repeat(21)) fails BadStreet { line_number: 41, mistake: :too_many }
  expect parse(each("", "# kerb\n\n")) fails BadStreet { line_number: none, mistake: :no_hazards }
}

fn complaint(text: Str) -> Text {
  _ = parse(text) catch e { return e.message() }
  "none"
}

test complaint {
  ""             => "a street has 1 to 20 hazards"
  "kerb 0"       => "line 1: a bump's size is a whole number of centimetres, from 1 to 100"
  "low bridge 1" => "line 1: a height is a number of metres from 3.0 to 999.9, with at most one decimal"
  "ford"         => "line 1: expected one of: pothole, cobbles, kerb, open manhole, level crossing, road hump, low bridge, tram wires. A space and a figure may follow"
}

test "no text crashes the parser" (text: Text) {
  _ = complaint(each("", "kerb ", "low bridge ", "low bridge 30.") + text)
}

test "a street reads back as it's written" (hazards: Street) {
  expect parse(write(hazards)) == hazards
}

test "every height reads back as it's written" {
  for height in 30..=9999 {
    hazards: Street = [:overhead(:bridge, height)]
    expect parse(write(hazards)) == hazards
  }
}
