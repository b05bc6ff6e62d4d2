test "cells from a spreadsheet are read, without their header or blank rows" {
  found = read("Title\tStudents\tSchool\r\nThe \"best\" kite\tMia, Leo\t Oak \tPhysics\r\n\t\t\r\n")
  expect found.entries == [
    Entry { title: `The "best" kite`, students: "Mia, Leo", school: "Oak", category: "Physics" },
  ]
}

test "CSV is read too" {
  expect read(`Slime, "Mia, Leo", Oak`).entries
    == [Entry { title: "Slime", students: "Mia, Leo", school: "Oak" }]
  expect read("") == Sheet {}
}

test "a bad row is reported by its line" {
  bad = each("Kites,Leo", "Kites,Leo, ", ",Leo,Oak", "Kites,Mia,Leo,Oak,Physics", `"Kites,Leo,Oak`)
  expect read("Slime,Mia,Oak\n\n{bad}") fails BadRow { line: 3, .. }
}

test "a student's name isn't taken for a school" {
  expect read("Title\tSchool\tStudents\nKites\tOak\tLeo") fails BadRow { line: 1, .. }
  expect read("Slime,Zoe,Elm\nKites,Mia,Leo,Oak") fails BadRow { line: 2, .. }
}

test "a header in other words isn't taken for a project" {
  expect read("Project title\tStudent(s)\tSchool name\nKites\tLeo\tOak").entries.size == 1
}

test "a quotation mark that's left open doesn't swallow a project" {
  expect read("\"Hot ice\tMia\tOak\nRockets of 12\"\tLeo\tElm") fails BadRow { line: 1, .. }
  expect read("\"Hot ice\tMia\"\tOak\tPhysics") fails BadRow { line: 1, .. }
  expect read("Kites\t\"Mia,\nLeo\"\tOak").entries[0].students == "Mia,\nLeo"
}

// ## Any list

type RowCount = Int where 2 <= it <= 6

fn sample_entries(count: RowCount, has_categories: Bool) -> List<Entry> {
  List.filled_by(count, i => Entry {
    title: "School lunch project {i}",
    students: "Student {i}",
    school: "School {i}",
    category: if has_categories { "Category {i}" } else { "" },
  })
}

fn cells_of(entry: Entry) -> List<Text> {
  cells: List<Text> = [entry.title, entry.students, entry.school, entry.category]
  cells.filter(cell => not cell.is_empty())
}

fn written(rows: [List<Text>], separator: Str) -> Text {
  rows.map(cells => cells.join(separator)).join("\n")
}

const headers: List<List<Text>> = [
  ["Title", "Students", "School", "Category"],
  ["Project Title", "Student name(s)", "School name", "Category"],
  ["PROJECT:", "Entrants", "SCHOOL:", "Division"],
]

test "a list is read as it was meant, wherever a header is" (
  count: RowCount,
  has_categories: Bool,
  place: u8,
) {
  meant = sample_entries(count, has_categories)
  var rows = meant.map(entry => cells_of(entry))
  rows.insert(place % count, headers[each(0..3)][..rows[0].size])
  found = read(written(rows, each(",", "\t")))
  expect found.entries == meant
  expect found.headers == [Header { line: place % count + 1, cells: rows[place % count] }]
}

type Slip = comma_in(cell: u8) | quotes_around(first: u8, last: u8) | swap_columns(u8, u8)

test "a list with a slip in it is refused, or still gives each project its own school" (
  count: RowCount,
  has_categories: Bool,
  slip: Slip,
) {
  meant = sample_entries(count, has_categories)
  var rows = meant.map(entry => cells_of(entry))
  width = rows[0].size
  match slip {
    :comma_in(cell) => rows[cell / width % count][cell % width].add(", and more")
    :quotes_around(first, last) => {
      edit opened = rows[first / width % count][first % width]
      opened = "\"{opened}"
      rows[last / width % count][last % width].add("\"")
    }
    :swap_columns(a, b) => {
      rows.insert(0, headers[each(0..3)][..width])
      for edit cells in rows { cells.swap(a % width, b % width) }
    }
  }

  found = read(written(rows, each(",", "\t"))) catch _ { return }
  expect found.entries.size == count
  for i, entry in found.entries { expect entry.school.contains(meant[i].school) }
}

// ## Any row, wherever it is

// `heads` is the column that it's a known heading for.
table Cell       | text: Str        | heads: Int? | says_school: Bool {
  title          | "Title"          | 0           | false
  projects       | "Projects"       | 0           | false
  students       | "Student(s)"     | 1           | false
  school         | "School"         | 2           | true
  schools        | "SCHOOLS:"       | 2           | true
  categories     | "Categories"     | 3           | false
  home_school    | "Home school"    | none        | true
  school_lunches | "School lunches" | none        | true
  grade          | "Grade"          | none        | false
}

type Fate = project | skipped | refused

// What NOTES.md says becomes of a row.
fn fate_of(row: [Cell], is_first: Bool) -> Fate {
  if row.count(cell => cell.heads is not none) < if is_first { 1 } else { 2 } { return :project }
  for i, cell in row {
    if cell.says_school != (i == 2) or (cell.heads else i) != i { return :refused }
  }

  :skipped
}

test "any row is a project, or a header that has just the school third, or is refused" {
  (above, is_first, projects_above) = each(
    ("", true, 0),
    ("\n\t\t\n", true, 0),
    ("Title\tStudents\tSchool\n", false, 0),
    ("Bees\tLeo\tElm\n", false, 1),
  )

  line = above.lines().size + 1
  for cells in 0..Cell.all.size.pow(4) {
    drawn = List.filled_by(4, i => Cell.all[cells / Cell.all.size.pow(i) % Cell.all.size])
    for row in [drawn[..3], drawn[..]] {
      fate = fate_of(row, is_first)
      found = read("{above}{row.map(cell => cell.text).join("\t")}\nKites\tMia\tOak") catch bad {
        expect fate is :refused and bad.line == line
        continue
      }

      expect fate is not :refused
      expect found.headers.any(header => header.line == line) == (fate is :skipped)
      expect found.entries[projects_above..].map(entry => Text(entry.school))
        == if fate is :project { [Text(row[2].text), "Oak"] } else { [Text("Oak")] }
    }
  }
}

test "each known heading makes the first row a header, in the singular or the plural" {
  known: List<List<Text>> = [
    ["Title", "Project", "Project title", "Project name"],
    ["Student", "Student name"],
    ["School", "School name"],
    ["Category"],
  ]
  column = each(0..4)
  for singular in known[column] {
    var header: List<Text> = ["What", "Who", "Which school", "Kind"]
    header[column] = if each(false, true) { "{singular}s".replace("ys", "ies") } else { singular }
    expect read("{header.join("\t")}\nKites\tMia\tOak").entries.size == 1
  }
}
