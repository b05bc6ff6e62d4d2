// Reads projects that were copied from a spreadsheet or a CSV file.
import csv
import unicode
import ./entries { Category, Entry, School, Students, Title }

pub data BadRow { line: Int, problem: Text }

// The columns are the title, the students, the school and perhaps a category.
pub fn read(text: Str) -> List<Entry> fails BadRow {
  separator: csv.Separator = if text.has('\t') { '\t' } else { ',' }
  repaired =
    csv.repair(text, separator, csv.Leniency { quotes: :allow_stray, trim_around_quotes: true })
  var reader = csv.reader(repaired, separator)
  var found = List<Entry>()
  while next_row(edit reader) {
    cells = reader.row.map(cell => Text(unicode.trim(cell)))
    if cells.all(cell => cell.is_empty()) or (found.is_empty() and is_header(cells)) { continue }
    found.push(entry_from(cells, reader.line))
  }

  found
}

fn next_row(edit reader: csv.Reader) -> Bool {
  reader.next() catch e {
    fail BadRow { line: e.line, problem: "has a stray quotation mark" }
  }
}

fn is_header(cells: [Text]) -> Bool { cells.size >= 3 and cells[2].lower_ascii() == "school" }

fn entry_from(cells: [Text], line: Int) -> Entry {
  if cells.size < 3 {
    fail BadRow { line, problem: "needs a title, students and a school" }
  }

  // An unquoted comma would otherwise make a student's name the project's school.
  if cells.size > 4 { fail BadRow { line, problem: "has more than four columns" } }

  Entry {
    title: Title.of(cells[0])
      else fail BadRow { line, problem: "needs a title of up to 200 characters" },
    students: Students.of(cells[1])
      else fail BadRow { line, problem: "needs students, in up to 200 characters" },
    school: School.of(cells[2])
      else fail BadRow { line, problem: "needs a school of up to 100 characters" },
    category: Category.of(cells.get(3) else "")
      else fail BadRow { line, problem: "has a category of over 60 characters" },
  }
}
