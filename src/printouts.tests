// The judges' sheets and the tables' slips, which site/src/printouts.stet draws.
import test_tabs { css }
import server/scenarios
import ./main { play }
import ./scenes { Crossover, grid, listed, make_timetable, plan_seen }
import ./timetable
import ./visits

with scenarios

test "a slip has its table's times and names no judge, and a sheet has its judge's" with test_tabs {
  play(() => {
    Crossover { admin, ids, ann, cy, .. } = Crossover.arranged()
    admin.send(Server.visits.send(ids[0], cy.id))
    ann.score(ids[1], 37)
    tab = admin.open_tab("/timetable")
    tab.click("Table slips")
    tab.set_printing(true)
    expect tab.texts(css(".slip :is(.table-number, .titled strong, small, b, .remainder)")) == [
      "1", "Volcano", "Mia", "9:00", "9:10", "1 visit has no time yet.",
      "2", "Kites", "Mia", "9:00", "9:10",
    ]
    for word in ["Ann", "Bo", "Cy", "37", "Print"] { expect not tab.screen().contains(word) }

    tab.set_printing(false)
    for step in ["The timetable", "Judges' sheets"] { tab.click(step) }
    sheets = css(".sheet :is(h2, .time, .table-number, .title, .remainder)")
    expect tab.texts(sheets) == [
      "Ann", "9:00", "1", "Volcano", "9:10", "2", "Kites",
      "Bo", "9:00", "2", "Kites", "9:10", "1", "Volcano",
      "Cy", "No time yet", "1", "Volcano", "1 visit has no time yet.",
    ]

    // Ann's scored visit then has no time, and needs none.
    make_timetable(admin)
    tab.reload()
    expect tab.count(css(".sheet li")) == 4 and not tab.screen().contains("o time yet")
    expect admin.send(Server.timetable.slips()).slips.map(slip => (slip.slots.size, slip.untimed))
      == [(3, 0), (1, 0)]
    tab.visit("/timetable")
    expect grid(tab)[0].ends_with("|Scored, with no time") and grid(tab)[1].ends_with("|2 scored")

    admin.send(Server.timetable.drop(plan_seen(admin)))
    tab.visit("/timetable/slips")
    expect tab.is_visible("There's no timetable to print.")
    tab.click("Overview")
    expect tab.is_visible("The hall") and not tab.screen().contains("no time")
  })
}

test "a slip or a sheet with nothing to list says that no visit is due" with test_tabs {
  play(() => {
    admin = Crossover.arranged().admin
    _ = listed(admin, "Slime")
    (printout, heading) = each(("slips", "Slime"), ("sheets", "Cy"))
    tab = admin.open_tab("/timetable/{printout}")
    expect tab.texts(css(".remainder")) == ["No visit is due."]
    expect tab.has_text(css("article:has(.remainder)"), heading)
  })
}
