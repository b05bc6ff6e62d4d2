// Judges who arrive after the deal. None of them has a school.
import test_tabs { css }
import server/scenarios
import ./judging
import ./main { play }
import ./overview
import ./panel
import ./results
import ./scenes { EvenFair, close_fair, deal_and_open, visitors_of }
import ./visits

with scenarios

fn EvenFair.even_out(self) -> Int { @admin.send(Server.visits.even_out()) }

fn EvenFair.loads(self) -> List<Int> { @admin.send(Server.panel.list()).map(it => it.assigned) }

// The names of each project's judges.
fn EvenFair.teams(self) -> List<List<Text>> {
  @admin.send(Server.overview.get()).projects.map(project => visitors_of(@admin, project.id))
}

fn EvenFair.is_linked(self) -> Bool { @admin.send(Server.overview.get()).unlinked.is_empty() }

// Whether every project has one of the earlier judges.
fn EvenFair.is_mixed(self) -> Bool {
  @teams().all(team => team.any(name => name.starts_with("Judge")))
}

test "latecomers are mixed among the rest, whether they come together or one at a time" {
  set_time_limit(2m)
  at_once: Size = each(3, 1)
  play(() => {
    var day = EvenFair.dealt(60, 18, 3)
    while day.judges.size < 21 {
      day.add_judges(at_once)
      _ = day.even_out()
    }

    expect day.teams().all(team => team.size == 3) and day.loads().all(load => load is 8 | 9)
    expect day.is_linked() and day.is_mixed()
  })
}

test "three harsh latecomers are linked to the rest, so the best project still wins" {
  set_time_limit(2m)
  play(() => {
    var day = EvenFair.dealt(60, 18, 3)
    day.add_judges(3)
    _ = day.even_out()
    expect day.is_linked()

    deal_and_open(day.admin)
    for i, judge in day.judges {
      usual = if i < 18 { 36 } else { 30 }
      for visit in judge.client.send(Server.judging.my_round()).visits {
        judge.score(visit.project_id, if visit.number == 60 { usual + 4 } else { usual })
      }
    }

    close_fair(day.admin)
    shown = day.admin.send(Server.results.get("")) else panic("judging is closed")
    best = shown.ranked[0]
    expect shown.ranked.size == 60 and best.project.number == 60 and best.adjusted.place == 1
    for other in shown.ranked[1..] {
      expect other.adjusted.place == 2 and best.project.adjusted - other.project.adjusted == 4.00
    }

    expect shown.judges[18..].map(judge => judge.name) == ["Late18", "Late19", "Late20"]
    for early in shown.judges[..18] {
      expect shown.judges[18..].all(late => early.lean - late.lean == 6.00)
    }
  })
}

test "two latecomers are linked to the rest, with only two visits to each project" {
  play(() => {
    var day = EvenFair.dealt(12, 4, 2)
    day.add_judges(2)
    _ = day.even_out()
    expect day.loads() == [4, 4, 4, 4, 4, 4] and day.is_linked() and day.is_mixed()
  })
}

test "judges who arrive halfway are linked to the rest, and no score moves" {
  play(() => {
    var day = EvenFair.dealt(12, 6, 3)
    deal_and_open(day.admin)
    for judge in day.judges {
      for visit in judge.client.send(Server.judging.my_round()).visits {
        if visit.number <= 6 { judge.score(visit.project_id, 30) }
      }
    }

    before = day.teams()
    day.add_judges(3)
    _ = day.even_out()
    expect day.teams()[..6] == before[..6]
    expect day.admin.send(Server.panel.list())[..6].sum(judge => judge.scored) == 18
    expect day.loads()[6..].all(load => load >= 3) and day.is_linked() and day.is_mixed()
  })
}

test "the loads stay uneven where evening them would break a link, and the page says so"
    with test_tabs {
  play(() => {
    var day = EvenFair.dealt(2, 2, 2)
    day.add_judges(2)
    expect day.even_out() == 1
    expect day.loads().sorted() == [0, 1, 1, 2] and day.is_linked()
    expect day.even_out() == 0

    tab = day.admin.open_tab("/")
    expect tab.texts(css(".steps strong")) == ["The judges' loads are uneven"]
    tab.click("Even them out")
    expect tab.has_text(css(".toasts"), "without leaving judges who can't be compared")
  })
}

test "a deal links late judges on late projects to the judges at work" {
  play(() => {
    var day = EvenFair.dealt(12, 6, 3)
    before = day.teams()
    day.add_projects(4)
    day.add_judges(3)
    expect day.admin.send(Server.visits.deal()) == 12 and day.teams()[..12] == before
    expect day.loads()[6..].all(load => load >= 2) and day.is_linked() and day.is_mixed()
  })
}
