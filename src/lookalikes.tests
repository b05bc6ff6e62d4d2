import calls { Edit }
import test_tabs { css }
import server/scenarios
import ./account { signed_in }
import ./main { play }
import ./panel
import ./scenes { listed, seated, visitors_of }
import ./visits

with scenarios

test "a coordinator is warned of a school that's like a judge's own, until it's added to theirs"
    with test_tabs {
  play(() => {
    admin = signed_in("admin")
    ids = ["Oak", "OAK School", "Oakley", "Elm"].map(school => listed(admin, "Volcano", school))
    (ann, _) = (seated(admin, "Ann", ["Oak"]), seated(admin, "Bo"))
    tab = admin.open_tab("/judges")
    expect tab.texts(css("tr:first-child .lookalike")) == ["Not kept from OAK School"]
    expect tab.count(css(".lookalike")) == 1
    tab.visit("/")
    expect tab.count(css(".lookalike")) == 0

    admin.send(Server.visits.send(ids[1], ann.id))
    tab.reload()
    expect tab.texts(css(".lookalike")) == ["Ann is from Oak, and has a project from OAK School."]

    _ = admin.send(Server.panel.set_schools(ann.id, Edit.of(["Oak"], ["Oak", "Oak School"])))
    expect visitors_of(admin, ids[1]).is_empty()
    for address in ["/judges", "/"] {
      tab.visit(address)
      expect tab.is_visible("Ann") and tab.count(css(".lookalike")) == 0
    }
  })
}
