// Schools are typed by hand, so they're never compared by how they're spelled.
import text_search
import unicode
import ./entries { School }

// Names that differ only in case, accents, spaces or punctuation have the same key.
pub fn key(school: Str) -> Text {
  var kept = ""
  for char in text_search.fold(school).chars {
    if not is_filler(char) { kept.push_char(char) }
  }

  kept
}

table is_filler(char: Char) -> Bool {
  'a'..='z' or '0'..='9' => false
  '\u{0}'..='\u{bf}'     => true
  else                   => unicode.is_punctuation_or_symbol(char) or is_space_or_ignorable(char)
}

fn is_space_or_ignorable(char: Char) -> Bool {
  unicode.category(char).label.starts_with("Z") or unicode.is_default_ignorable(char)
}

pub fn are_same(school: Str, other: Str) -> Bool { key(school) == key(other) }

// Whether one of these names is the school's, or two or more different ones together are.
// A comma ends a name in a judge's schools, since "Oak, Elm" can't be told from "Oak, Leeds".
pub fn is_among(school: Str, names: [School]) -> Bool {
  claim every name in names { key(name) != key(school) or result }
  claim if result {
    any name in names { key(school).bytes.starts_with(key(name)) }
  }

  // A judge who has just one school, however it's spelled, is kept from no other.
  claim every name in names {
    if names.all(other => key(other) == key(name)) { result == (key(school) == key(name)) }
  }

  (whole, pieces) = (key(school), names.map(name => key(name)))
  pieces.has(whole) or is_made_of(whole, pieces)
}

fn is_made_of(whole: [u8], pieces: [Text]) -> Bool {
  claim if result {
    any piece in pieces { whole.starts_with(piece) }
  }

  claim if result {
    any a in pieces {
      any b in pieces { a != b }
    }
  }

  var ends = Set<Int>()  // how far a run with two different pieces can reach
  for start in 1..whole.size {
    for piece in pieces {
      if piece.is_empty() or not whole[start..].starts_with(piece) { continue }
      if ends.has(start) or pieces.any(first => first != piece and repeats(whole[..start], first)) {
        ends.add(start + piece.size)
      }
    }
  }

  ends.has(whole.size)
}

// Whether the text is this piece, once or several times over.
fn repeats(text: [u8], piece: Str) -> Bool {
  not piece.is_empty() and text.starts_with(piece) and text.replace(piece, "").is_empty()
}

// Whether `name` is the school's, or is a piece of it that the rest of `names` complete.
pub fn helps_to_name(name: Str, school: Str, names: [School]) -> Bool {
  are_same(name, school)
    or (is_among(school, names) and not is_among(school, names.filter(it => it != name)))
}

// Returns the first spelling of each school, in alphabetical order.
pub fn distinct(names: [Text]) -> List<Text> {
  var by_key = Map<Text, Text>()
  for name in names { _ = by_key.get_or_insert(key(name), name) }
  by_key.values().sorted_by(name => key(name))
}

// A name with its words, which end at spaces. Case, accents and punctuation are ignored.
pub type Spelling { name: School, words: List<Text> }

pub fn Spelling.new(name: School) -> Spelling {
  words = unicode.words(name).map(word => key(word)).filter(word => not word.is_empty())
  Spelling { name, words }
}

fn Spelling.is_like(self, other: Spelling) -> Bool { @is_within(other) or other.is_within(self) }

// A name such as "-" has no words, and would otherwise be alike to every school.
fn Spelling.is_within(self, other: Spelling) -> Bool {
  not @words.is_empty() and @words.all(word => other.words.has(word))
}

// Each entered school that isn't among `names`, but is alike to one of them, after that name. Every
// spelling is tried, since "OakHill" and "Oak Hill" are one school but have different words.
pub fn lookalikes(names: [School], entered: [Spelling]) -> List<(School, School)> {
  spellings = names.map(name => Spelling(name))
  var by_key = Map<Text, (School, School)>()
  for school in entered {
    own = spellings.first_where(it => it.is_like(school)) else continue
    if is_among(school.name, names) { continue }
    _ = by_key.get_or_insert(key(school.name), (own.name, school.name))
  }

  by_key.values()
}

expect distinct(["Oak", "elm", "OAK"]) == ["elm", "Oak"]
expect are_same("St. Mary's", " st  MARYS") and are_same("St. Mary's", "St\u{a0}Mary’s")
expect are_same("École Saint-Jean", "ecole saint jean")
expect not are_same("PS 12", "PS 21") and not are_same("東京中学校", "京都中学校")
expect is_among("Oak, Leeds", ["Leeds", "Elm", "oak"]) and not is_among("Oak, Leeds", ["Oak"])
expect not is_among("-", []) and not is_among("Oak", ["-"])
expect helps_to_name("Oak", "Oak, Leeds", ["Oak", "Leeds"])
expect not helps_to_name("Oak", "Oakley", ["Oak", "Oakley"])
expect Spelling("St. Mary's").is_like(Spelling("St\u{a0}Marys Academy"))
expect not Spelling("Oak Middle").is_like(Spelling("Oak High"))
expect not Spelling("-").is_like(Spelling("Oak"))

expect lookalikes(["Elm", "Oak"], [Spelling("OakHill"), Spelling("Oak Hill"), Spelling("OAK HILL")])
  == [("Oak", "Oak Hill")]

expect lookalikes(["Oak", "Leeds"], [Spelling("Oak, Leeds")]).is_empty()

test "no script's punctuation or spaces make another school" {
  expect are_same("セント・メリー", "セントメリー")
  ranges = unicode.category_ranges(each("P", "Z")) else panic("those are categories")
  for range in ranges.chunks(2) {
    for code in range[0]..=range[1] { expect key("Oak{Char(code)}Hill") == "oakhill" }
  }
}
