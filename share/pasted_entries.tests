test "cells from a spreadsheet are read, without their header or blank rows" {
  found = read("Title\tStudents\tSchool\r\nThe \"best\" kite\tMia, Leo\t Oak \tPhysics\r\n\t\t\r\n")
  expect found == [
    Entry { title: `The "best" kite`, students: "Mia, Leo", school: "Oak", category: "Physics" },
  ]
}

test "CSV is read too" {
  expect read(`Slime, "Mia, Leo", Oak`)
    == [Entry { title: "Slime", students: "Mia, Leo", school: "Oak" }]
  expect read("").is_empty()
}

test "a bad row is reported by its line" {
  bad = each("Kites,Leo", "Kites,Leo, ", ",Leo,Oak", "Kites,Mia,Leo,Oak,Physics", `"Kites,Leo,Oak`)
  expect read("Slime,Mia,Oak\n\n{bad}") fails BadRow { line: 3, .. }
}
