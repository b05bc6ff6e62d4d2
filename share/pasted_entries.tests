test "cells from a spreadsheet are read, without their header or blank rows" {
  found = read("Title\tStudents\tSchool\r\nThe \"best\" kite\tMia, Leo\t Oak \tPhysics\r\n\t\t\r\n")
  expect found == [
    Entry { title: `The "best" kite`, students: "Mia, Leo", school: "Oak", category: "Physics" },
  ]
}

test "CSV is read too" {
  expect read(`Slime, "Mia, Leo", Oak`)
    == [Entry { title: "Slime", students: "Mia, Leo", school: "Oak" }]
  expect read("").is_empty()
}

test "a bad row is reported by its line" {
  bad = each("Kites,Leo", "Kites,Leo, ", ",Leo,Oak", "Kites,Mia,Leo,Oak,Physics", `"Kites,Leo,Oak`)
  expect read("Slime,Mia,Oak\n\n{bad}") fails BadRow { line: 3, .. }
}

test "a student's name isn't taken for a school" {
  expect read("Title\tSchool\tStudents\nKites\tOak\tLeo") fails BadRow { line: 1, .. }
  expect read("Slime,Zoe,Elm\nKites,Mia,Leo,Oak") fails BadRow { line: 2, .. }
}

test "a header in other words isn't taken for a project" {
  expect read("Project title\tStudent(s)\tSchool name\nKites\tLeo\tOak").size == 1
}

test "a quotation mark that's left open doesn't swallow a project" {
  expect read("\"Hot ice\tMia\tOak\nRockets of 12\"\tLeo\tElm") fails BadRow { line: 1, .. }
}
