// An insider was a coordinator while this fair was closed, so they could have read every score.
//
// They're listed as that chance ends, by a change of role or by reopening. So it doesn't matter how
// it began, which may have been by ADMIN_EMAIL or in an earlier release.
import server/backend { Tx }
import server/members { Member }
import ./roles
import ./state { State }

pub fn note(edit db: State, member: Member) {
  if db.fair.stage == :closed and roles.with_rank(member.role) is :coordinator {
    db.insiders.put(member.id, ())
  }
}

pub fn note_all(edit db: State, tx: Tx) {
  for member in tx.members.list().items { note(edit db, member) }
}
