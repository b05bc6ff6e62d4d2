// Who may see and do what. Queries and mutations get their rows from these functions, and don't
// test the caller themselves. Only a coordinator can call an export that takes a `Staff`.
import calls
import ./state { State }

pub fn check_not_closed(db: State) {
  if db.fair.stage == :closed {
    fail calls.invalid("Judging is closed. Reopen it before you change anything.")
  }
}
