#!/usr/bin/env python3
"""Runs a fair of 1,000 projects and 100 judges through the built server, from paste to results."""
import http.client
import json
import os
import re
import subprocess
import tempfile
import time
import uuid

PROJECTS, JUDGES, SCHOOLS = 1000, 100, 20
PORT = int(os.environ["PORT"])
PASSWORD = "a-long-test-password"
CRITERIA = ["question", "method", "analysis", "creativity", "presentation"]


class Client:
    """Each has an address of its own, as each judge's phone would, since sign-ins are rationed."""

    def __init__(self, number):
        self.address, self.cookie = f"127.0.0.{number + 1}", ""

    def call(self, export, /, **arguments):
        connection = http.client.HTTPConnection("127.0.0.1", PORT, 60, (self.address, 0))
        connection.request("POST", f"/_calls/{export}", json.dumps(arguments), {
            "Content-Type": "application/json",
            "Origin": f"http://127.0.0.1:{PORT}",
            "Idempotency-Key": str(uuid.uuid4()),
            "Cookie": self.cookie,
        })
        reply = connection.getresponse()
        body = reply.read()
        connection.close()
        assert reply.status == 200, (export, reply.status, body)
        cookies = reply.headers.get_all("Set-Cookie") or []
        self.cookie = "; ".join(cookie.split(";")[0] for cookie in cookies) or self.cookie
        return json.loads(body)


def wait_for(find):
    for _ in range(3000):
        if found := find():
            return found
        time.sleep(0.02)
    raise TimeoutError


def is_up():
    try:
        http.client.HTTPConnection("127.0.0.1", PORT).connect()
        return True
    except ConnectionRefusedError:
        return False


def worth(number):
    return 20 + number % 21


def accept_invitation(number, log_path):
    email = f"judge{number}@example.com"
    link = re.escape(email) + r".*?/reset#([\w-]+)"
    code = wait_for(lambda: re.search(link, open(log_path).read(), re.S))[1]
    judge = Client(number + 1)
    judge.call("reset/set_password", code=code, password=PASSWORD)
    judge.call("account/sign_in", email=email, password=PASSWORD)
    return judge


def score_round(judge, number):
    visits = judge.call("judging/my_round")["visits"]
    assert 29 <= len(visits) <= 31
    for visit in visits:
        assert visit["entry"]["school"] != f"School {number % SCHOOLS}"
        total = worth(visit["number"]) + number % 13 - 6
        card = {name: (total + i) // 5 for i, name in enumerate(CRITERIA)}
        judge.call("judging/score", id=visit["project_id"], change={"was": None, "now": card})


def check_even_and_linked(admin):
    overview = admin.call("overview/get")
    assert overview["unlinked"] == []
    assert all(29 <= judge["assigned"] <= 31 for judge in overview["judges"])
    assert all(project["assigned"] == 3 for project in overview["projects"])


def timed_visits(admin):
    """Each visit that has a time, as its judge, project and slot. No two of them clash."""
    judges = admin.call("timetable/get")["judges"]
    timed = {
        (judge["id"], stop["number"], stop["slot"])
        for judge in judges for stop in judge["stops"] if stop.get("slot") is not None
    }
    assert len({(judge, slot) for judge, _, slot in timed}) == len(timed)
    assert len({(project, slot) for _, project, slot in timed}) == len(timed)
    return timed


def from_first_slot(admin, export):
    return admin.call(export, seen=admin.call("timetable/get")["plan"], **{"from": 0})


def mark_half_the_panel(admin, is_away):
    for judge in admin.call("panel/list")[::2]:
        admin.call("panel/set_away", id=judge["id"], is_away=is_away)


def have_half_the_panel_come_late(admin):
    mark_half_the_panel(admin, is_away=True)
    assert admin.call("visits/deal") > 0
    from_first_slot(admin, "timetable/make")
    before = timed_visits(admin)
    mark_half_the_panel(admin, is_away=False)
    assert admin.call("visits/even_out") > 0

    # A visit has lost its slot only if its new judge is busy then.
    after = timed_visits(admin)
    held, busy = {visit[1:] for visit in after}, {(judge, slot) for judge, _, slot in after}
    assert held <= {visit[1:] for visit in before}
    for judge in admin.call("timetable/get")["judges"]:
        for stop in judge["stops"]:
            if stop.get("slot") is None:
                lost = [s for _, p, s in before if p == stop["number"] and (p, s) not in held]
                assert any((judge["id"], slot) in busy for slot in lost)

    assert from_first_slot(admin, "timetable/time_rest") == 3 * PROJECTS - len(after)
    assert after <= timed_visits(admin) and admin.call("overview/get")["untimed"] == 0


def time_a_new_fair_with_no_own_schools(admin, entries):
    admin.call("fair/start_over", seen=admin.call("fair/status"))
    for judge in admin.call("panel/list"):
        admin.call("panel/set_schools", id=judge["id"], schools={"was": judge["schools"], "now": []})
    admin.call("projects/add_all", pasted=entries)
    admin.call("visits/deal")
    from_first_slot(admin, "timetable/make")

    # Thirty slots of ten minutes from 9:00 end at 14:00.
    timed = timed_visits(admin)
    assert len(timed) == 3 * PROJECTS and {slot for _, _, slot in timed} == set(range(30))
    printed = admin.call("timetable/slips")
    assert printed["plan"]["hours"]["start"] == "9:00"
    assert [len(slip["slots"]) for slip in printed["slips"]] == [3] * PROJECTS


def pass_each_list_along(admin):
    """A spare judge stands in for the first, who comes back to stand in for the next, and so on."""
    judges = [judge["id"] for judge in admin.call("panel/list")]
    admin.call("panel/invite", name="Spare", email="spare@example.com", schools=[])
    spare = admin.call("panel/list")[-1]["id"]
    stand_ins = dict(zip(judges, [spare] + judges))
    timed, printed = timed_visits(admin), admin.call("timetable/slips")
    for judge, stand_in in stand_ins.items():
        assert admin.call("stand_ins/hand_over", id=judge, stand_in_id=stand_in) == 30
        admin.call("panel/set_away", id=judge, is_away=False)

    assert timed_visits(admin) == {(stand_ins[judge], *rest) for judge, *rest in timed}
    assert admin.call("timetable/slips") == printed


def amend_every_project(admin):
    admin.call("fair/open_judging", seen=admin.call("fair/status"))
    for project in admin.call("projects/list"):
        was = project["entry"]
        now = was | {"category": "Physics", "school": f"{was['school']} Annex"}
        admin.call("projects/update", id=project["id"], change={"was": was, "now": now})

    assert len(admin.call("lookalikes/list")) == JUDGES
    assert admin.call("overview/get")["lookalikes"] == []
    admin.call("fair/close_judging", seen=admin.call("fair/status"))
    # Each edit adds a line for the school, and another for the category.
    assert len(admin.call("results/get", category="Physics")["amendments"]) == 2 * PROJECTS


def run_fair(log_path):
    admin = Client(0)
    admin.call("account/sign_in", email="admin@example.com", password=PASSWORD)
    entries = [
        {"title": f"Project {i}", "students": "Mia", "school": f"School {i % SCHOOLS}"}
        for i in range(PROJECTS)
    ]
    assert admin.call("projects/add_all", pasted=entries) == PROJECTS
    for i in range(JUDGES):
        schools = [f"school {i % SCHOOLS}"]
        admin.call("panel/invite", name=f"Judge {i}", email=f"judge{i}@example.com", schools=schools)

    assert admin.call("visits/deal") == 3 * PROJECTS
    check_even_and_linked(admin)
    have_half_the_panel_come_late(admin)
    check_even_and_linked(admin)
    admin.call("fair/open_judging", seen=admin.call("fair/status"))
    for i in range(JUDGES):
        score_round(accept_invitation(i, log_path), i)

    admin.call("fair/close_judging", seen=admin.call("fair/status"))
    ranked = admin.call("results/get", category="")["ranked"]
    assert len(ranked) == PROJECTS
    for standing in ranked:
        own = worth(standing["project"]["number"])
        better = sum(worth(number) > own for number in range(1, PROJECTS + 1))
        assert standing["adjusted"]["place"] == better + 1, standing

    amend_every_project(admin)
    time_a_new_fair_with_no_own_schools(admin, entries)
    pass_each_list_along(admin)


with tempfile.TemporaryDirectory() as folder, open(f"{folder}/log", "w") as log:
    settings = {"ADMIN_EMAIL": "admin@example.com", "ADMIN_PASSWORD": PASSWORD, "SMTP": "log"}
    server = subprocess.Popen(
        os.environ["PROGRAM"], cwd=folder, env=os.environ | settings, stdout=log, stderr=log
    )
    try:
        wait_for(is_up)
        run_fair(log.name)
    finally:
        server.terminate()
        server.wait()
