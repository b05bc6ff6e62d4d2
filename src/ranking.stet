// Turns scores into places, and flags those that are close.
import fields
import ../share/entries { Entry }
import ../share/settings { Points, Settings }

// A project, how many scores it was given, and their averages.
pub data Tally { id: Text, number: Int, entry: Entry, scores: Int, raw: Points, adjusted: Points }

// The nearest other project. `lead` is negative for a project that's behind it.
pub data CloseCall { rival_number: Int, lead: Points }

pub data Placing { place: Int, close_call: CloseCall? }
pub data Standing { project: Tally, raw: Placing, adjusted: Placing }

pub Standing is fields.Fields

type Basis = raw | adjusted

fn Tally.score(self, basis: Basis) -> Points {
  if basis is :raw { @raw } else { @adjusted }
}

// Returns the projects that have enough scores, with the best adjusted place first.
pub fn rank(tallies: [Tally], settings: Settings) -> List<Standing> {
  claim every standing in result { standing.project.scores >= settings.minimum }
  claim result.size == tallies.count(tally => tally.scores >= settings.minimum)
  claim every tally in tallies {
    tally.scores < settings.minimum or any standing in result { standing.project == tally }
  }

  claim every a in result {
    every b in result { are_placed_fairly(a, b, settings.margin) }
  }

  claim every i in 1..result.size { result[i - 1].adjusted.place <= result[i].adjusted.place }

  field = tallies.filter(tally => tally.scores >= settings.minimum)
  standings = field.map(project => Standing {
    project,
    raw: placing(project, field, :raw, settings.margin),
    adjusted: placing(project, field, :adjusted, settings.margin),
  })

  prove every a in standings {
    every b in standings { are_placed_fairly(a, b, settings.margin) }
  } by {
    places_follow_scores(field, :raw, a.project, b.project)
    places_follow_scores(field, :adjusted, a.project, b.project)
  }

  standings.sorted_by(standing => standing.adjusted.place)
}

// In both rankings, places go by score, and a project is flagged if the other is within the margin.
spec fn are_placed_fairly(a: Standing, b: Standing, margin: Points) -> Bool {
  (raw_lead, adjusted_lead) =
    (a.project.raw - b.project.raw, a.project.adjusted - b.project.adjusted)
  are_rivals = a.project.id != b.project.id
  (raw_lead > 0) == (a.raw.place < b.raw.place)
    and (adjusted_lead > 0) == (a.adjusted.place < b.adjusted.place)
    and (if are_rivals and -margin <= raw_lead <= margin { a.raw.close_call is not none })
    and (if are_rivals and -margin <= adjusted_lead <= margin { a.adjusted.close_call is not none })
}

fn placing(project: Tally, field: [Tally], basis: Basis, margin: Points) -> Placing {
  claim result.place == place_of(project.score(basis), field, basis)
  claim (result.close_call is not none) == any other in field {
    other.id != project.id and -margin <= project.score(basis) - other.score(basis) <= margin
  }

  Placing {
    place: place_of(project.score(basis), field, basis),
    close_call: close_call(project, field, basis, margin),
  }
}

// A place depends only on the score, so equal scores share one.
fn place_of(score: Points, field: [Tally], basis: Basis) -> Int {
  1 + field.count(other => other.score(basis) > score)
}

proof fn places_follow_scores(field: [Tally], basis: Basis, a: Tally, b: Tally) {
  require field.has(a)
  claim (a.score(basis) > b.score(basis))
    == (place_of(a.score(basis), field, basis) < place_of(b.score(basis), field, basis))
}

fn close_call(project: Tally, field: [Tally], basis: Basis, margin: Points) -> CloseCall? {
  var nearest: CloseCall? = none
  for other in field {
    lead = project.score(basis) - other.score(basis)
    if other.id != project.id and lead.abs() <= (nearest?.lead.abs() else margin) {
      nearest = CloseCall { rival_number: other.number, lead }
    }
  }

  nearest
}
