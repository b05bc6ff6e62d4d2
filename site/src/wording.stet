// How figures are put into words.
import ../../share/settings { Points }
import ../../src/ranking { CloseCall }

pub fn ordinal(place: Int) -> Text { "{place}{suffix(place % 100 / 10, place % 10)}" }

table suffix(tens: Int, ones: Int) -> Str {
  1 | _ => "th"
  _ | 1 => "st"
  _ | 2 => "nd"
  _ | 3 => "rd"
  _ | _ => "th"
}

expect [1, 2, 3, 4, 11, 12, 21, 113].map(it => ordinal(it)).join(" ")
  == "1st 2nd 3rd 4th 11th 12th 21st 113th"

pub fn signed(points: Points) -> Text {
  if points > 0 { "+{points}" } else if points < 0 { "−{points.abs()}" } else { "{points}" }
}

pub fn closeness(call: CloseCall) -> Text {
  if call.lead == 0 { return "Tied with project {call.rival_number}" }
  side = if call.lead > 0 { "ahead of" } else { "behind" }
  "{call.lead.abs()} {side} project {call.rival_number}"
}

pub fn no_time_yet(count: Int) -> Text {
  "{count.with_noun("visit has", "visits have")} no time yet"
}

pub const taken_back = "Any visits that they haven't scored are taken back, for you to deal again."

const most_numbers = 12

pub fn project_numbers(numbers: [Int]) -> Text {
  listed = numbers[..min(numbers.size, most_numbers)].map(number => "#{number}").join(", ")
  if numbers.size > most_numbers {
    "{listed} and {numbers.size - most_numbers} more"
  } else {
    listed
  }
}

expect project_numbers(List.filled_by(14, i => i + 1)).ends_with("#11, #12 and 2 more")
