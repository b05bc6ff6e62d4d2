// Starts the server, which embeds the built page. Its settings are HOST, PORT, HOSTS, DATA,
// STET_BEHIND_PROXY, ADMIN_EMAIL, ADMIN_PASSWORD and those in mail_settings.stet.

import cores
import settings
import system
import unicode
import server/backend
import server/built_page
import server/compression
import server/config
import server/earlier_pages
import server/http
import server/members
import server/private_rows
import server/saved_state
import ../share/entries
import ./access
import ./booking
import ./fair
import ./judging
import ./people
import ./privacy  // so that its claims are proved
import ./results
import ./routes
import ./stand_ins
import ./state { database }
import ./timetable
import ./visits

// Nothing else can look inside a saved scorecard.
claim never uses private_rows.read_as except [access.own_scorecard, access.closed_scorecard]

// And only these calls use those two, so no other can show a score, even one that's added later.
claim never uses access.own_scorecard except [judging.my_round, judging.my_visit, judging.score]
claim never uses access.closed_scorecard except [results.get, results.breakdown]

// The library's key keeps the spaces inside a name, and so would split a category in two.
claim never uses unicode.name_key except [entries.name_key]

// Nothing else can change a role, and that never makes a coordinator of someone on the panel.
claim never uses members.set_role except [people.give_role]

// And a role only changes where a coordinator has chosen one.
claim never uses people.give_role except [people.set_role, people.Invitation.save]

// A visit gets a slot, and all times are wiped, only in the ways that NOTES.md lists.
claim never uses booking.book except [
  stand_ins.hand_over,
  timetable.make,
  timetable.time_rest,
  timetable.put,
  visits.even_out,
]

claim never uses booking.start_afresh except [timetable.make, timetable.drop, fair.start_over]

fn main() {
  system.private_file_modes()  // so that this machine's other users can't read what it saves
  host = settings.host("HOST") else "127.0.0.1"
  port = settings.port("PORT") else 8080
  routes.config().validate(host)  // so that a bad setting stops it before it upgrades the data
  var page = built_page.load()
  with saved_state.Store = database.open(state.store_options) {
    // After a deploy, a returning visitor then downloads only what has changed in the scripts.
    earlier_pages.remember(edit page, database.upload_folder().path)
    people.add_first_coordinator()

    // Up to four cores serve requests. They share what's provided above, and each has its own
    // copy of anything that's created inside this call (stet doc SERVICE.cores).
    cores.each(config.core_count(port), _ => {
      http.serve(
        host,
        port,
        routes.config(),
        routes.identify,
        backend.error_response,
        store: database.upkeep(),
        router => {
          routes.add(edit router)

          router.public_page("GET /*", page)
          router.health("/healthz", () => true)
        },
        order: compression.Gzipped(),
      )
    })
  }
}
