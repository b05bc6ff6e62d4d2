// Reads projects that were copied from a spreadsheet or a CSV file.
import csv
import unicode
import ./entries { Category, Entry, School, Students, Title }
import ./schools

pub data BadRow { line: Int, problem: Text }

pub data Header { key line: Int, cells: List<Text> }

// Every row that isn't blank is in one of these lists.
pub data Sheet { entries: List<Entry> = [], headers: List<Header> = [] }

fn Sheet.is_empty(self) -> Bool { @entries.is_empty() and @headers.is_empty() }

// The columns are the title, the students, the school and perhaps a category.
pub fn read(text: Str) -> Sheet fails BadRow {
  separator: csv.Separator = if text.has('\t') { '\t' } else { ',' }
  repaired =
    csv.repair(text, separator, csv.Leniency { quotes: :allow_stray, trim_around_quotes: true })
  var reader = csv.reader(repaired, separator)
  var found = Sheet {}, first_width: Int? = none
  while next_row(edit reader) {
    cells = reader.row.map(cell => Text(unicode.trim(cell)))
    if cells.all(cell => cell.is_empty()) { continue }
    line = reader.line
    if cells.any(cell => cell.has('\t') or (cell.has('\n') and cell.has(separator))) {
      fail BadRow { line, problem: "has a quotation mark that isn't closed in its own cell" }
    }

    if is_header(cells, is_first: found.is_empty()) {
      check_header(cells, line)
      found.headers.push(Header { line, cells })
    } else {
      found.entries.push(entry_from(cells, line))
    }

    // An unquoted comma would otherwise make a student's name the project's school.
    width = first_width else cells.size
    first_width = width
    if separator == ',' and cells.size != width {
      fail BadRow {
        line,
        problem: "has {cells.size} columns, but the first has {width}. Put quotation marks around any cell that has a comma",
      }
    }
  }

  found
}

fn next_row(edit reader: csv.Reader) -> Bool {
  reader.next() catch e {
    fail BadRow { line: e.line, problem: "has a stray quotation mark" }
  }
}

// Lists that were joined together have headers further down too.
fn is_header(cells: [Text], is_first: Bool) -> Bool {
  cells.count(cell => column_headed(cell) is not none) >= if is_first { 1 } else { 2 }
}

fn check_header(headings: [Text], line: Int) {
  for i, heading in headings {
    if column_headed(heading) is some(column) and column != i {
      fail BadRow { line, problem: "needs “{heading}” to be column {column + 1}" }
    }
  }

  // The other headings may be in any words, but a wrong school would send a judge to their own.
  says_school = headings.map(heading => schools.key(heading).contains("school"))
  if says_school is not [false, false, true, ..] or says_school[3..].has(true) {
    fail BadRow { line, problem: "is a header, so it needs “school” in column 3 and in no other" }
  }
}

// Like a school's name, a heading is read without its case, spaces or punctuation.
fn column_headed(heading: Str) -> Int? {
  match schools.key(heading) {
    "title" | "titles" | "project" | "projects" => 0
    "projecttitle" | "projecttitles" | "projectname" | "projectnames" => 0
    "student" | "students" | "studentname" | "studentnames" => 1
    "school" | "schools" | "schoolname" | "schoolnames" => 2
    "category" | "categories" => 3
    else => none
  }
}

fn entry_from(cells: [Text], line: Int) -> Entry {
  if cells.size < 3 {
    fail BadRow { line, problem: "needs a title, students and a school" }
  }

  if cells.size > 4 { fail BadRow { line, problem: "has more than four columns" } }

  Entry {
    title: Title.of(cells[0])
      else fail BadRow { line, problem: "needs a title of up to 200 characters" },
    students: Students.of(cells[1])
      else fail BadRow { line, problem: "needs students, in up to 200 characters" },
    school: School.of(cells[2])
      else fail BadRow { line, problem: "needs a school of up to 100 characters" },
    category: Category.of(cells.get(3) else "")
      else fail BadRow { line, problem: "has a category of over 60 characters" },
  }
}
