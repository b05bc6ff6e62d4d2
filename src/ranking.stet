// Turns scores into places, and flags those that are close.
import fields
import ../share/entries { Entry }
import ../share/settings { Points, Settings }

// A project, how many scores it was given, and their averages.
pub data Tally { id: Text, number: Int, entry: Entry, scores: Int, raw: Points, adjusted: Points }

// The nearest other project. `lead` is negative for a project that's behind it.
pub data CloseCall { rival_number: Int, lead: Points }

pub data Placing { place: Int, close_call: CloseCall? }
pub data Standing { project: Tally, raw: Placing, adjusted: Placing }

pub Standing is fields.Fields

type Basis = raw | adjusted

fn Tally.score(self, basis: Basis) -> Points {
  if basis is :raw { @raw } else { @adjusted }
}

// Returns the projects that have enough scores, with the best adjusted place first.
pub fn rank(tallies: [Tally], settings: Settings) -> List<Standing> {
  claim every standing in result {
    tallies.has(standing.project) and standing.project.scores >= settings.minimum
  }

  claim result.size == tallies.count(tally => tally.scores >= settings.minimum)
  claim every tally in tallies {
    tally.scores < settings.minimum or any standing in result { standing.project == tally }
  }

  claim if tallies.all_distinct(tally => tally.id) {
    result.all_distinct(standing => standing.project.id)
  }

  claim are_placed_fairly(result, settings.margin)
  claim every a in result {
    every b in result { are_in_order(a, b) }
  }

  claim every i in 1..result.size { result[i - 1].adjusted.place <= result[i].adjusted.place }

  field = tallies.filter(tally => tally.scores >= settings.minimum)
  standings = field.map(project => Standing {
    project,
    raw: placing(project, field, :raw, settings.margin),
    adjusted: placing(project, field, :adjusted, settings.margin),
  })

  // The same argument holds in each ranking.
  prove every a in standings {
    every b in standings { are_in_order(a, b) }
  } by {
    places_follow_scores(field, :raw, a.project, b.project)
    places_follow_scores(field, :adjusted, a.project, b.project)
  }

  prove identical(projects_of(standings), field[..])

  ranked = standings.sorted_by(standing => standing.adjusted.place)

  // Each placing was fair in the field, and sorting only reorders the field.
  prove is_permutation(projects_of(ranked), field)
  prove every own in ranked {
    is_fair(own.raw, own.project, projects_of(ranked), :raw, settings.margin)
      and is_fair(own.adjusted, own.project, projects_of(ranked), :adjusted, settings.margin)
  } by {
    order_is_ignored(own.raw, own.project, field, projects_of(ranked), :raw, settings.margin)
    order_is_ignored(
      own.adjusted,
      own.project,
      field,
      projects_of(ranked),
      :adjusted,
      settings.margin,
    )
  }

  ranked
}

fn placing(project: Tally, field: [Tally], basis: Basis, margin: Points) -> Placing {
  claim is_fair(result, project, field, basis, margin)

  Placing {
    place: place_of(project.score(basis), field, basis),
    close_call: close_call(project, field, basis, margin),
  }
}

// A place depends only on the score, so equal scores share one.
fn place_of(score: Points, field: [Tally], basis: Basis) -> Int {
  1 + field.count(other => other.score(basis) > score)
}

fn close_call(project: Tally, field: [Tally], basis: Basis, margin: Points) -> CloseCall? {
  claim is_right_flag(result, project, field, basis, margin)

  var nearest: CloseCall? = none
  for other in field {
    lead = project.score(basis) - other.score(basis)
    if other.id != project.id and lead.abs() <= (nearest?.lead.abs() else margin) {
      nearest = CloseCall { rival_number: other.number, lead }
    }
  }

  nearest
}

// ## What makes a ranking fair

pub spec fn are_placed_fairly(ranked: [Standing], margin: Points) -> Bool {
  every own in ranked {
    is_fair(own.raw, own.project, projects_of(ranked), :raw, margin)
      and is_fair(own.adjusted, own.project, projects_of(ranked), :adjusted, margin)
  }
}

spec fn projects_of(ranked: [Standing]) -> [Tally] { ranked.map(standing => standing.project) }

spec fn is_fair(given: Placing, own: Tally, field: [Tally], basis: Basis, margin: Points) -> Bool {
  given.place == 1 + field.count(other => other.lead_over(own, basis) > 0)
    and is_right_flag(given.close_call, own, field, basis, margin)
}

// A place is flagged just when another project is within the margin. The flag names the nearest,
// with the true lead over it.
spec fn is_right_flag(
  given: CloseCall?,
  own: Tally,
  field: [Tally],
  basis: Basis,
  margin: Points,
) -> Bool {
  flag = given
    else return every other in field { other.id == own.id or own.gap_to(other, basis) > margin }

  any rival in field {
    rival.id != own.id
      and own.gap_to(rival, basis) <= margin
      and flag.rival_number == rival.number
      and flag.lead == own.lead_over(rival, basis)
      and every other in field {
        other.id == own.id or own.gap_to(other, basis) >= own.gap_to(rival, basis)
      }
  }
}

// This doesn't call `score`, or a slip there would change the rules along with the code.
spec fn Tally.lead_over(self, other: Tally, basis: Basis) -> Points {
  match basis {
    :raw => @raw - other.raw
    :adjusted => @adjusted - other.adjusted
  }
}

spec fn Tally.gap_to(self, other: Tally, basis: Basis) -> Points {
  lead = @lead_over(other, basis)
  if lead < 0 { -lead } else { lead }
}

// A higher score has a better place, and so equal scores share one.
pub spec fn are_in_order(a: Standing, b: Standing) -> Bool {
  (a.project.raw > b.project.raw) == (a.raw.place < b.raw.place)
    and (a.project.adjusted > b.project.adjusted) == (a.adjusted.place < b.adjusted.place)
}

proof fn places_follow_scores(field: [Tally], basis: Basis, a: Tally, b: Tally) {
  require field.has(a)
  claim (a.lead_over(b, basis) > 0)
    == (field.count(other => other.lead_over(a, basis) > 0)
      < field.count(other => other.lead_over(b, basis) > 0))
}

proof fn order_is_ignored(
  given: Placing,
  own: Tally,
  field: [Tally],
  sorted: [Tally],
  basis: Basis,
  margin: Points,
) {
  require is_permutation(sorted, field), is_fair(given, own, field, basis, margin)
  claim is_fair(given, own, sorted, basis, margin)
}
