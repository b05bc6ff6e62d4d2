// The changes that could sway a result, and were made after the standings were known.
import json { Json }
import server/backend { Tx }
import ../share/entries { Category, Entry, Title }
import ../share/settings { Minimum }
import ./account
import ./state { State }

// Names and titles are copied, so that a line reads the same whatever is edited or removed later.
pub data Amendment { coordinator: Text, change: Change }

pub Amendment is Json  // The results show all of it.

pub type Change =
  | struck_out(number: Int, title: Title, judge: Text)
  | removed(number: Int, title: Title)
  | moved(number: Int, title: Title, from: Category, to: Category)
  | minimum(from: Minimum, to: Minimum)
  | edited(number: Int, from: Entry, to: Entry)  // its title, students or school

// None of these can be made while judging is closed, so "since the first closing" is the same as
// "since it was reopened".
pub fn note(edit db: State, tx: Tx, change: Change) {
  if not db.fair.was_reopened { return }
  coordinator = account.name_of(db, tx.user_id)
  db.amendments.insert(db.amendments.size(), Amendment { coordinator, change })
}
