// What a coordinator decides about the fair as a whole.

pub type FairName = Text
  where not it.is_blank() and it.char_count() <= 100, "Enter a name of up to 100 characters."

// With fewer than two visits to a project, no judge could be compared with another.
pub type VisitsEach = Int where 2 <= it <= 10, "Choose from 2 to 10 visits."
pub type Minimum = Int where 1 <= it <= 10, "Choose from 1 to 10 scores."

// A score or a difference between scores, on the scale of a scorecard's total.
pub type Points = Decimal(2)
pub type Margin = Points where 0 <= it <= 10, "Choose from 0 to 10 points."

pub data Settings {
  name: FairName = "Science Fair",
  visits_each: VisitsEach = 3,  // how many judges are dealt each project
  minimum: Minimum = 2,         // how many scores a project needs to be ranked
  margin: Margin = 0.25,        // how near two scores have to be for their places to be close
} where minimum <= visits_each, "The minimum can't be more than the visits to each project."
