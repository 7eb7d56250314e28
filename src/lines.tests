test "text that fits is left alone" {
  expect cut_end("Cabin 1000", 10) == "Cabin 1000" and cut_start("Cabin 1000", 10) == "Cabin 1000"
  expect fit("Mast", 6) == "Mast  "
}

test "words are cut anywhere, but a number goes whole" {
  expect cut_end("Bottom plating", 9) == "Bottom p…"
  expect cut_end("VCG -2,278.481 mm", each(5..=15)) == "VCG …"
  expect cut_end("VCG -2,278.481 mm", 16) == "VCG -2,278.481 …"
  expect cut_start("Deck 1024 > Hold", each(8..=12)) == "… > Hold"
}

test "a unit goes whole, but other words after a number are cut anywhere" {
  expect cut_end("137.4 mm down", 8) == "137.4 …" and cut_end("137.4 mm down", 9) == "137.4 mm…"
  expect cut_end("Hose 50mm long", 9) == "Hose …"
  expect cut_end("Tank 1 aft", 9) == "Tank 1 a…" and cut_end("Tank to aft", 7) == "Tank t…"
}

test "cut text is never wider than its room" (text: Text, width: u8) {
  expect unicode.display_width(cut_end(text, width)) <= width
  expect unicode.display_width(cut_start(text, width)) <= width
}

test "a long word is broken around its numbers, and one that can't fit is left out" {
  expect break_word("Pump(10456)Motor", 8) == "Pump(\n10456)Mo\ntor"
  expect break_word("(1,000,000)", 8) == "(\n…\n)"
}

test "a word is left out if its letters are wider than the line" {
  expect break_word("客室1024号", each(0, 1)) == "…"
}
