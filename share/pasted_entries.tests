test "cells from a spreadsheet are read, without their header or blank rows" {
  found = read("Title\tStudents\tSchool\r\nThe \"best\" kite\tMia, Leo\t Oak \tPhysics\r\n\t\t\r\n")
  expect found == [
    Entry { title: `The "best" kite`, students: "Mia, Leo", school: "Oak", category: "Physics" },
  ]
}

test "CSV is read too" {
  expect read(`Slime, "Mia, Leo", Oak`)
    == [Entry { title: "Slime", students: "Mia, Leo", school: "Oak" }]
  expect read("").is_empty()
}

test "a bad row is reported by its line" {
  bad = each("Kites,Leo", "Kites,Leo, ", ",Leo,Oak", "Kites,Mia,Leo,Oak,Physics", `"Kites,Leo,Oak`)
  expect read("Slime,Mia,Oak\n\n{bad}") fails BadRow { line: 3, .. }
}

test "a student's name isn't taken for a school" {
  expect read("Title\tSchool\tStudents\nKites\tOak\tLeo") fails BadRow { line: 1, .. }
  expect read("Slime,Zoe,Elm\nKites,Mia,Leo,Oak") fails BadRow { line: 2, .. }
}

test "a header in other words isn't taken for a project" {
  expect read("Project title\tStudent(s)\tSchool name\nKites\tLeo\tOak").size == 1
}

test "a quotation mark that's left open doesn't swallow a project" {
  expect read("\"Hot ice\tMia\tOak\nRockets of 12\"\tLeo\tElm") fails BadRow { line: 1, .. }
  expect read("\"Hot ice\tMia\"\tOak\tPhysics") fails BadRow { line: 1, .. }
  expect read("Kites\t\"Mia,\nLeo\"\tOak")[0].students == "Mia,\nLeo"
}

// ## Any list

type RowCount = Int where 2 <= it <= 6

fn sample_entries(count: RowCount, has_categories: Bool) -> List<Entry> {
  List.filled_by(count, i => Entry {
    title: "School lunch project {i}",
    students: "Student {i}",
    school: "School {i}",
    category: if has_categories { "Category {i}" } else { "" },
  })
}

fn cells_of(entry: Entry) -> List<Text> {
  cells: List<Text> = [entry.title, entry.students, entry.school, entry.category]
  cells.filter(cell => not cell.is_empty())
}

fn written(rows: [List<Text>], separator: Str) -> Text {
  rows.map(cells => cells.join(separator)).join("\n")
}

const headers: List<List<Text>> = [
  ["Title", "Students", "School", "Category"],
  ["Project Title", "Student name(s)", "School name", "Category"],
  ["PROJECT:", "Entrants", "SCHOOL:", "Division"],
]

test "a list is read as it was meant, wherever a header is" (
  count: RowCount,
  has_categories: Bool,
  place: u8,
) {
  meant = sample_entries(count, has_categories)
  var rows = meant.map(entry => cells_of(entry))
  rows.insert(place % count, headers[each(0..3)][..rows[0].size])
  expect read(written(rows, each(",", "\t"))) == meant
}

type Slip = comma_in(cell: u8) | quotes_around(first: u8, last: u8) | swap_columns(u8, u8)

test "a list with a slip in it is refused, or still gives each project its own school" (
  count: RowCount,
  has_categories: Bool,
  slip: Slip,
) {
  meant = sample_entries(count, has_categories)
  var rows = meant.map(entry => cells_of(entry))
  width = rows[0].size
  match slip {
    :comma_in(cell) => rows[cell / width % count][cell % width].add(", and more")
    :quotes_around(first, last) => {
      edit opened = rows[first / width % count][first % width]
      opened = "\"{opened}"
      rows[last / width % count][last % width].add("\"")
    }
    :swap_columns(a, b) => {
      rows.insert(0, headers[each(0..3)][..width])
      for edit cells in rows { cells.swap(a % width, b % width) }
    }
  }

  found = read(written(rows, each(",", "\t"))) catch _ { return }
  expect found.size == count
  for i, entry in found { expect entry.school.contains(meant[i].school) }
}
