// Schools are typed by hand, so they're never compared by how they're spelled.
import text_search

// Names that differ only in case, accents, spaces or punctuation have the same key.
pub fn key(school: Str) -> Text {
  var kept = ""
  for char in text_search.fold(school).chars {
    if not is_filler(char) { kept.push_char(char) }
  }

  kept
}

table is_filler(char: Char) -> Bool {
  'a'..='z' or '0'..='9' => false
  '\u{0}'..='\u{bf}'     => true
  '\u{2000}'..='\u{206f}' or '\u{3000}' or '\u{feff}' => true  // curly quotes, dashes and odd spaces
  else                   => false
}

pub fn are_same(school: Str, other: Str) -> Bool { key(school) == key(other) }

// Returns the first spelling of each school, in alphabetical order.
pub fn distinct(names: [Text]) -> List<Text> {
  var by_key = Map<Text, Text>()
  for name in names { _ = by_key.get_or_insert(key(name), name) }
  by_key.values().sorted_by(name => key(name))
}

expect distinct(["Oak", "elm", "OAK"]) == ["elm", "Oak"]
expect are_same("St. Mary's", " st  MARYS") and are_same("St. Mary's", "St\u{a0}Mary’s")
expect are_same("École Saint-Jean", "ecole saint jean")
expect not are_same("PS 12", "PS 21") and not are_same("東京中学校", "京都中学校")
