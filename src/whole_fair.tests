// A fair from its entries to its results. It also gives `stet eval` something realistic to take
// screenshots of.
import tasks
import server/scenarios { TestClient }
import ../share/pasted_entries
import ../share/settings { Settings }
import ./account { signed_in }
import ./judging
import ./main { play }
import ./panel
import ./projects
import ./results
import ./scenes { TestJudge, close_fair, deal_and_open, seated, set_settings }

const entered = """
  Does music help bean plants grow?,Mia Okafor,Riverside Middle,Life sciences
  Which bridge shape holds the most weight?,Leo Tanaka & Sam Reyes,Oak Hill Academy,Engineering
  Microplastics in Miller's Creek,Zoe Lindqvist,St. Brigid's,Earth and space
  A solar oven from a pizza box,Arjun Mehta,Westbrook Charter,Engineering
  Can mealworms digest foam cups?,Nora Haddad,Riverside Middle,Life sciences
  How salt changes the way that ice melts,Owen Gallagher,Oak Hill Academy,Physical sciences
  Measuring light pollution with a phone,Ines Carvalho,St. Brigid's,Earth and space
  Testing the five-second rule,Theo Brandt & Max Ito,Westbrook Charter,Life sciences
  Fin shapes for water rockets,Amara Diallo,Riverside Middle,Physical sciences
  A glove that reads finger spelling,Hana Kowalski,Oak Hill Academy,Engineering
  Which roots best stop erosion?,Diego Fuentes,St. Brigid's,Earth and space
  Lemon batteries in series and in parallel,Ruby Nakamura,Westbrook Charter,Physical sciences
  Do bees prefer blue flowers?,Elias Berg,Riverside Middle,Life sciences
  Earthquake dampers for tall buildings,Priya Raman,Oak Hill Academy,Engineering
  Crater size and impact speed,Jonah Whitfield,St. Brigid's,Earth and space
  Why does hot water sometimes freeze first?,Lucia Moretti,Westbrook Charter,Physical sciences
  """

// Each judge's name, their own school, and what they add to a project's worth.
const panelists: [(Str, Str, Int)] = [
  ("Alvarez", "Riverside Middle", 6), ("Bergstrom", "Oak Hill Academy", -6),
  ("Chaudhry", "St Brigids", 2), ("Donnelly", "Westbrook Charter", -3),
  ("Eze", "Riverside Middle", 0), ("Fujimoto", "Northgate", 4),
]

// No two projects are worth the same.
fn worth(number: Int) -> Int { 26 + number * 5 % 17 }

pub data WholeFair { admin: TestClient, judges: List<TestJudge> }

pub fn WholeFair.opened() -> WholeFair {
  admin = signed_in("admin")
  named = Settings { name: "Tri-County Science Fair" }
  set_settings(admin, named)
  _ = admin.send(Server.projects.add_all(pasted_entries.read(entered).entries))
  judges = panelists.map(((name, school, _)) => seated(admin, name, [school]))
  deal_and_open(admin)
  WholeFair { admin, judges }
}

// The judges all work at once, and score their projects up to the one with this number.
pub fn WholeFair.judge_through(self, last_number: Int) {
  _ = tasks.map_index(@judges.size, i => {
    for visit in @judges[i].client.send(Server.judging.my_round()).visits {
      if visit.number > last_number { break }
      @judges[i].score(visit.project_id, worth(visit.number) + panelists[i].2)
    }
  })
}

pub fn WholeFair.close(self) { close_fair(@admin) }

test "six judges score at once, and the correction finds the order that their leans hid"
    with scenarios {
  play(() => {
    whole = WholeFair.opened()
    expect whole.admin.send(Server.panel.list()).map(judge => judge.assigned) == [8, 8, 8, 8, 8, 8]
    whole.judge_through(16)
    whole.close()

    ranked = whole.admin.send(Server.results.get(""))?.ranked else panic("judging is closed")
    expect ranked.size == 16 and ranked.any(it => it.raw.place != it.adjusted.place)
    for standing in ranked {
      expect standing.adjusted.place == 43 - worth(standing.project.number)
    }
  })
}
