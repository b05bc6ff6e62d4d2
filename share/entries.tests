// Whether two spellings are taken for the same title, the same students and the same category.
fn sameness(name: Str, other: Str) -> [Bool; 3] {
  plain = Entry { title: "Kites", students: "Mia", school: "Oak" }
  [
    Entry { ..plain, title: name }.identity() == Entry { ..plain, title: other }.identity(),
    Entry { ..plain, students: name }.identity() == Entry { ..plain, students: other }.identity(),
    categories_of([Entry { ..plain, category: name }, Entry { ..plain, category: other }]).size
      == 1,
  ]
}

fn chars_with(property: Str) -> List<Char> {
  ranges = unicode.property_ranges(property) else panic("that's a property")
  ranges.chunks(2)
    .list()
    .flat_map(range => List.filled_by(range[1] - range[0] + 1, i => Char(range[0] + i)))
}

test "every kind of space and line break counts as a space" {
  for char in chars_with("White_Space") {
    expect sameness("Life{char}sciences", "Life sciences") == [true; 3]
    expect sameness("Life{char}sciences", "Lifesciences") == [false; 3]
  }
}

test "every invisible character is ignored" {
  controls = chars_with("Cc").filter(char => not char.is_space())
  for char in chars_with("Default_Ignorable_Code_Point") + controls {
    expect sameness("{char} Cafe{char}\u{301} {char} li{char}fe", "Café life") == [true; 3]
  }
}

table Piece  | text: Str  | looks: Str {
  a          | "a"        | "a"
  capital_a  | "A"        | "a"
  accented_a | "á"        | "á"
  hyphen     | "-"        | "-"
  space      | " "        | " "
  no_break   | "\u{a0}"   | " "
  line_break | "\r\n"     | " "
  zero_width | "\u{200b}" | ""
  order_mark | "\u{feff}" | ""
}

type Pieces = List<Piece> where it.size <= 6

// The letters at each end keep the name from being blank.
fn typed(pieces: [Piece]) -> Text { "x{pieces.map(piece => piece.text).join("")}y" }

fn as_read(pieces: [Piece]) -> Text {
  "x{pieces.map(piece => piece.looks).join("")}y".words().list().join(" ")
}

test "two names are the same just when they read the same" (name: Pieces, other: Pieces) {
  expect sameness(typed(name), as_read(name)) == [true; 3]
  expect sameness(typed(name), on_one_line(typed(name))) == [true; 3]
  expect sameness(typed(name), typed(other)) == [as_read(name) == as_read(other); 3]
}
