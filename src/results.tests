import calls { Edit, Seen }
import server/scenarios { TestClient, kill, start }
import ./account { signed_in }
import ./fair
import ./main { play }
import ./results
import ./scenes { TestJudge, close_fair, listed, seated, status_seen }
import ./visits { Assignment }

with scenarios

// Ann gives 6 more than a project is worth, Bo gives what it's worth, and Cy gives 3 less.
//
//                          Worth  Ann  Bo  Cy   Raw
//     1 Volcano  Earth      38    44   38       41
//     2 Kites    Physics    41         41  38   39.5
//     3 Slime    Physics    30    36       27   31.5
//     4 Worms    Earth      30         30  27   28.5
//     5 Magnets  Physics    44    50   due
//
// Ann shares two projects, and the others three each. Over those eight scores the judges give
// (12 - 9) / 8 = 0.375 too much on average, so that's added to each worth and taken off each lean.
pub data SmallFair { admin: TestClient, ids: List<Text>, judges: List<TestJudge> }

pub fn SmallFair.judged() -> SmallFair {
  admin = signed_in("admin")
  entered = [
    ("Volcano", "Earth"), ("Kites", "Physics"), ("Slime", "physics "), ("Worms", "Earth"),
    ("Magnets", "Physics"),
  ]
  ids = entered.map(((title, category)) => listed(admin, title, category: category))
  judges = ["ann", "bo", "cy"].map(name => seated(admin, name))
  given = [
    (0, 0, 44), (0, 1, 38), (1, 1, 41), (1, 2, 38), (2, 0, 36), (2, 2, 27), (3, 1, 30), (3, 2, 27),
    (4, 0, 50),
  ]
  for (project, judge, _) in given {
    admin.send(Server.visits.send(ids[project], judges[judge].id))
  }

  admin.send(Server.visits.send(ids[4], judges[1].id))
  admin.send(Server.fair.open_judging(status_seen(admin)))
  for (project, judge, total) in given { judges[judge].score(ids[project], total) }
  SmallFair { admin, ids, judges }
}

fn places(admin: TestClient, category: Str = "") -> List<Text> {
  shown = admin.send(Server.results.get(category)) else panic("judging isn't closed")
  shown.ranked.map(it => "{it.adjusted.place} {it.project.entry.title} {it.project.adjusted}")
}

test "there are no results until the closing, and then only for a coordinator" {
  play(() => {
    SmallFair { admin, ids, judges } = SmallFair.judged()
    expect admin.send(Server.results.get("")) is none
    expect admin.send(Server.results.breakdown(ids[0])) is none
    close_fair(admin)
    expect judges[0].client.send(Server.results.get("")) fails e and e.kind is :forbidden
    expect judges[0].client.send(Server.results.breakdown(ids[0])) fails e and e.kind is :forbidden
  })
}

test "the project that drew the harsh judges wins, before and after a restart" {
  play(() => {
    admin = SmallFair.judged().admin
    close_fair(admin)
    for _ in 0..2 {
      expect places(admin) == ["1 Kites 41.38", "2 Volcano 38.38", "3 Slime 30.38", "3 Worms 30.38"]
      expect places(admin, "Physics") == ["1 Kites 41.38", "2 Slime 30.38"]
      kill()
      start([])
    }
  })
}

test "after reopening, a late score ranks a project and a struck one unranks another" {
  play(() => {
    SmallFair { admin, ids, judges } = SmallFair.judged()
    close_fair(admin)
    admin.send(Server.fair.open_judging(status_seen(admin)))
    judges[1].score(ids[4], 44)
    struck = Assignment { project_id: ids[0], judge_id: judges[0].id, is_scored: true }
    admin.send(Server.visits.take_back(Seen.of(struck)))
    close_fair(admin)
    expect places(admin) == ["1 Magnets 44.38", "2 Kites 41.38", "3 Slime 30.38", "3 Worms 30.38"]
  })
}

test "a new fair has none of the last one's scores" {
  play(() => {
    admin = SmallFair.judged().admin
    close_fair(admin)
    admin.send(Server.fair.start_over(status_seen(admin)))
    _ = listed(admin, "Volcano")
    scenes.open_fair(admin)
    close_fair(admin)
    shown = admin.send(Server.results.get("")) else panic("judging is closed")
    expect shown.ranked.is_empty() and shown.judges.is_empty() and shown.unranked.size == 1
  })
}
