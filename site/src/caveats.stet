// What anyone who reads the results has to be told.
import unicode
import ../../src/amendments { Amendment }
import ../../src/results { Results }

pub fn reopening(shown: Results) -> Text? {
  if not shown.was_reopened { return none }
  notice: Text = "Judging was reopened after the standings were known."
  if shown.amendments.is_empty() { return notice }
  "{notice} Changes since the first closing, oldest first:"
}

pub fn describe(amendment: Amendment) -> Text {
  deed = match amendment.change {
    :struck_out(number, title, judge) => "struck out {judge}'s score for project {number} ({title})"
    :removed(number, title) => "removed project {number} ({title})"
    :moved(number, title, from, to) => {
      "moved project {number} ({title}) from {category_name(from)} to {category_name(to)}"
    }
    :minimum(from, to) => "changed the minimum from {from} to {to}"
  }

  "{amendment.coordinator} {deed}."
}

fn category_name(category: Str) -> Str {
  name = unicode.trim(category)
  if name.is_empty() { "no category" } else { name }
}
