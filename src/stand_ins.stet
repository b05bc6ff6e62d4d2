// How a stand-in takes over from a judge who leaves.
import calls
import server/backend { Staff }
import ./access
import ./account
import ./booking
import ./panel
import ./state { State, VisitKey }
import ./visits

// Marks the judge as away, and returns how many visits went to the stand-in.
export mutation hand_over(staff: Staff, edit db: State, id: Text, stand_in_id: Text) -> Int {
  access.check_not_closed(db)
  if access.judge(db, staff, id).is_away { fail calls.invalid("That judge is already away.") }
  if stand_in_id == id { fail calls.invalid("A judge can't be their own stand-in.") }
  stand_in = db.judges.get(stand_in_id) else fail calls.invalid("That stand-in isn't on the panel.")
  if stand_in.is_away { fail calls.invalid("That stand-in is away.") }

  due = db.visits_by(id).filter(key => not db.scorecards.has(key))
  check_can_take(db, due, stand_in_id)
  for key in due { pass_on(edit db, key, stand_in_id) }
  panel.send_away(edit db, id)
  due.size
}

// A visit that was left out would lose its time for good, where another stand-in might have kept
// it. So this refuses the whole list, and names every project that's in the way.
fn check_can_take(db: State, due: [VisitKey], stand_in_id: Str) {
  var numbers = Map<Text, List<Text>>()
  for key in due {
    reason = obstacle(db, key, stand_in_id) else continue
    numbers.get_or_insert(reason, []).push("#{db.listed_project(key.0).number}")
  }

  if numbers.size == 0 { return }
  reasons = numbers.map((reason, listed) => "{listed.join(", ")}: {reason}").join(" ")
  fail calls.invalid(
    "{account.name_of(db, stand_in_id)} can't take every visit. {reasons} Choose someone else, or first take those visits back on their projects' pages."
  )
}

// Returns why the stand-in can't take this visit at its time, or none if they can.
fn obstacle(db: State, key: VisitKey, stand_in_id: Str) -> Text? {
  taken: VisitKey = (key.0, stand_in_id)
  if visits.obstacle(db, taken) is some(reason) { return reason }
  slot = try db.slots.get(key)
  is_busy = db.clashes(taken, slot).any(other => other != key)
  if is_busy { "That judge has another visit at that time." } else { none }
}

fn pass_on(edit db: State, key: VisitKey, stand_in_id: Str) {
  taken: VisitKey = (key.0, stand_in_id)
  visit = db.visits.get(key) else panic("each visit is passed on once")
  slot = db.slots.get(key)
  db.remove_visit(key)
  visits.add(edit db, taken, visit)
  if slot is some(kept) { booking.book(edit db, taken, kept) }
}
