import random
import ./remarks { Occasion }

test "the engineer can write the alphabet, and every remark" {
  hand = Hand { size: 20.0 }
  expect hand.width("abcdefghijklmnopqrstuvwxyz ABCDEFGHIJKLMNOPQRSTUVWXYZ 0123456789") > 0.0
  for occasion in Occasion.all {
    for number in 1..=20 {
      expect remarks.choices(occasion, number).all(remark => hand.width(remark) > 0.0)
    }
  }
}

test "wrapping keeps every word, and stays inside the column" (width: u8, indent: u8) {
  (hand, column) = (Hand { size: 20.0 }, 100.0 + F64(width))
  text = "Added gargoyle to correct previous gargoyle. It is FINE."
  lines = hand.wrap(text, column, F64(indent % 40))
  expect lines.join(" ") == text and lines.all(line => hand.width(line) <= column)
  expect hand.width(lines[0]) <= column - F64(indent % 40)
}

test "what's written is also there as text" {
  var sheet = Sheet(random.new(1))
  write(edit sheet, "Leaned 2.1° west.", vec(0.0, 0.0), Hand { size: 20.0, fluster: 1.0 })
  expect sheet.html().text().contains("aria-label=\"Leaned 2.1° west.\"")
}
