// What a coordinator types about a project. A form shows the message that follows each `where`.
import text_search
import unicode
import ./schools

pub type Title = Text
  where not it.is_blank() and it.char_count() <= 200, "Enter a title of up to 200 characters."

pub type Students = Text
  where not it.is_blank() and it.char_count() <= 200, "Name the students, in up to 200 characters."

pub type School = Text
  where not it.is_blank() and it.char_count() <= 100, "Enter a school of up to 100 characters."

// This is empty for a project that's in no category.
pub type Category = Text where it.char_count() <= 60, "Keep the category to 60 characters."

pub data Entry { title: Title, students: Students, school: School, category: Category = "" }

// Titles, students and categories are compared by this. It ignores case and invisible characters,
// and counts any run of spaces or line breaks as one space.
pub fn name_key(name: Str) -> Text {
  visible = unicode.split_where(name, is_invisible).join("")
  unicode.name_key(unicode.words(visible).join(" "))
}

fn is_invisible(char: Char) -> Bool {
  unicode.is_default_ignorable(char) or (unicode.category(char) is :control and not char.is_space())
}

// A field of one line would drop a line break, and run the words on each side of it together.
pub fn on_one_line(name: Str) -> Text {
  lines =
    unicode.split_where(name, char => char is '\n'..='\r' | '\u{85}' | '\u{2028}' | '\u{2029}')
  lines.filter(line => not line.is_empty()).join(" ")
}

pub type Identity = (Text, Text, Text)

// Two entries are the same project if this is equal.
pub fn Entry.identity(self) -> Identity {
  (name_key(@title), name_key(@students), schools.key(@school))
}

// The first spelling of each category that these entries are in, in alphabetical order.
pub fn categories_of(entries: [Entry]) -> List<Text> {
  var by_key = Map<Text, Text>()
  for entry in entries {
    key = name_key(entry.category)
    if not key.is_empty() {
      _ = by_key.get_or_insert(key, on_one_line(unicode.trim(entry.category)))
    }
  }

  by_key.values().sorted_by(category => text_search.fold(category))
}
