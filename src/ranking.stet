// Turns scores into places, and flags those that are close.
import fields
import ../share/entries { Entry }
import ../share/settings { Points, Settings }

// A project, how many scores it was given, and their averages.
pub data Tally { id: Text, number: Int, entry: Entry, scores: Int, raw: Points, adjusted: Points }

// The nearest other project. `lead` is negative for a project that's behind it.
pub data CloseCall { rival_number: Int, lead: Points }

pub data Placing { place: Int, close_call: CloseCall? }
pub data Standing { project: Tally, raw: Placing, adjusted: Placing }

pub Standing is fields.Fields

type Basis = raw | adjusted

fn Tally.score(self, basis: Basis) -> Points {
  if basis is :raw { @raw } else { @adjusted }
}

// Returns the projects that have enough scores, with the best adjusted place first.
pub fn rank(tallies: [Tally], settings: Settings) -> List<Standing> {
  claim every standing in result { standing.project.scores >= settings.minimum }
  claim result.size == tallies.count(tally => tally.scores >= settings.minimum)
  claim every i in 1..result.size { result[i - 1].adjusted.place <= result[i].adjusted.place }

  field = tallies.filter(tally => tally.scores >= settings.minimum)
  standings = field.map(project => Standing {
    project,
    raw: placing(project, field, :raw, settings.margin),
    adjusted: placing(project, field, :adjusted, settings.margin),
  })

  standings.sorted_by(standing => standing.adjusted.place)
}

fn placing(project: Tally, field: [Tally], basis: Basis, margin: Points) -> Placing {
  Placing {
    place: place_of(project.score(basis), field, basis),
    close_call: close_call(project, field, basis, margin),
  }
}

// A place depends only on the score, so equal scores share one.
fn place_of(score: Points, field: [Tally], basis: Basis) -> Int {
  1 + field.count(other => other.score(basis) > score)
}

pub proof fn a_higher_score_gets_a_better_place(
  field: [Tally],
  basis: Basis,
  winner: Tally,
  loser: Tally,
) {
  require field.has(winner) and winner.score(basis) > loser.score(basis)
  claim place_of(winner.score(basis), field, basis) < place_of(loser.score(basis), field, basis)
}

fn close_call(project: Tally, field: [Tally], basis: Basis, margin: Points) -> CloseCall? {
  claim (result is not none) == any other in field {
    other.id != project.id and -margin <= project.score(basis) - other.score(basis) <= margin
  }

  var nearest: CloseCall? = none
  for other in field {
    lead = project.score(basis) - other.score(basis)
    if other.id != project.id and lead.abs() <= (nearest?.lead.abs() else margin) {
      nearest = CloseCall { rival_number: other.number, lead }
    }
  }

  nearest
}
