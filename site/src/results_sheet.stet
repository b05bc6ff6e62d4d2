// The results as a spreadsheet.
import csv
import ../../share/entries { Entry }
import ../../share/settings { Points }
import ../../src/ranking { Placing }
import ../../src/results { Results }
import ./caveats
import ./wording { closeness }

const headings: List<Text> = [
  "Number", "Title", "Students", "School", "Category", "Visits",
  "Place", "Adjusted", "Close", "Raw place", "Raw", "Raw close",
]

pub fn write(shown: Results) -> Text {
  var sheet = csv.Writer.for_people(',')
  sheet.write_row(headings)
  for standing in shown.ranked {
    project = standing.project
    sheet.write_row(
      project_cells(project.number, project.entry, project.scores)
        + place_cells(standing.adjusted, project.adjusted)
        + place_cells(standing.raw, project.raw)
    )
  }

  for project in shown.unranked {
    sheet.write_row(
      project_cells(project.number, project.entry, project.scored) + no_place() + no_place()
    )
  }

  remarks = caveats.all(shown)
  if not remarks.is_empty() { sheet.write_row([]) }
  for remark in remarks { sheet.write_row([remark]) }

  // Excel needs this mark to read accents.
  "\u{feff}{sheet.take_text()}"
}

fn project_cells(number: Int, entry: Entry, scores: Int) -> List<Text> {
  ["{number}", entry.title, entry.students, entry.school, entry.category, "{scores}"]
}

fn place_cells(placing: Placing, score: Points) -> List<Text> {
  ["{placing.place}", "{score}", placing.close_call.map(call => closeness(call)) else ""]
}

fn no_place() -> List<Text> { ["Not ranked", "", ""] }
