// What anyone who reads the results has to be told, on the screen and in the download.
import unicode
import ../../share/entries { Entry }
import ../../src/amendments { Amendment }
import ../../src/results { Results }
import ./wording { project_numbers }

pub fn all(shown: Results) -> List<Text> {
  var found = about_links(shown)
  if reopening(shown) is some(notice) { found.push(notice) }
  found + shown.amendments.map(describe)
}

pub fn about_links(shown: Results) -> List<Text> {
  var warnings = List<Text>()
  circle_count = Set.of(shown.judges.map(judge => judge.circle)).size
  if circle_count > 1 {
    warnings.push(
      "The judges form {circle_count} groups that scored no project in common, so the correction can't compare one group with another. To link them, reopen judging and send a judge across."
    )
  }

  if not shown.sole_links.is_empty() {
    warnings.push(
      "Some groups of judges are linked by only one project ({project_numbers(shown.sole_links)}), so a single score there moves all of a group's projects up or down. To steady that, reopen judging and send its judges together to more projects."
    )
  }

  warnings
}

pub fn reopening(shown: Results) -> Text? {
  if not shown.was_reopened { return none }
  notice: Text = "Judging was reopened after the standings were known."
  if shown.amendments.is_empty() { return notice }
  "{notice} Changes since the first closing, oldest first:"
}

pub fn describe(amendment: Amendment) -> Text {
  deed = match amendment.change {
    :struck_out(number, title, judge) => "struck out {judge}'s score for project {number} ({title})"
    :removed(number, title) => "removed project {number} ({title})"
    :moved(number, title, from, to) => {
      "moved project {number} ({title}) from {category_name(from)} to {category_name(to)}"
    }
    :minimum(from, to) => "changed the minimum from {from} to {to}"
    :edited(number, from, to) => "changed project {number} from {whose(from)} to {whose(to)}"
  }

  "{amendment.coordinator} {deed}."
}

fn whose(entry: Entry) -> Text { "{entry.title} by {entry.students} ({entry.school})" }

fn category_name(category: Str) -> Str {
  if entries.name_key(category).is_empty() { "no category" } else { unicode.trim(category) }
}
