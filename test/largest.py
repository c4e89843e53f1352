#!/usr/bin/env python3
"""Runs the built server on a large factory, whose first procedure is as long as one can be."""
import random
import time

from support.server import call, running

PEOPLE, STATIONS, CREW, REVISIONS = 60, 40, 12, 4


def sentence(length):
    return " ".join(f"ação{random.randrange(5000)}" for _ in range(length))[:length]


def timed(export, **arguments):
    start = time.monotonic()
    reply = call(export, **arguments)
    took = time.monotonic() - start
    print(f"{export} took {took:.3f} s.")
    assert took < 5
    return reply


def publish(station, texts, later=None):
    proposal = call("drafting/open", station_id=station)["proposal"]
    steps = [{"id": i, "text": text, "is_critical": i == 0} for i, text in enumerate(texts)]
    draft = {"steps": steps, "note": ""}
    call("drafting/save", station_id=station, change={"was": proposal["draft"], "now": draft})
    if later:
        call("drafting/publish_for_later", seen={**proposal, "draft": draft}, takes_effect_at=later)
    else:
        call("drafting/publish", seen={**proposal, "draft": draft})


def rewritten(number):
    count, length = (100, 500) if number == 0 else (30, 120)
    return [sentence(length) for _ in range(count)]


def add_station(number, crew):
    """Each revision rewrites every step, and is learned by an equal share of the crew."""
    station = call("stations/add", details={"code": f"P{number}", "name": "Mixer", "area": "A"})
    for revision in range(1, REVISIONS + 1):
        publish(station, rewritten(number))
        learners = crew[revision - 1::REVISIONS]
        call("crews/assign", station_id=station, person_ids=learners)
        for person in learners:
            sheet = {"person_id": person, "station_id": station, "revision": revision, "entry_count": 0}
            call("sign_offs/record_demonstration", seen=sheet, note="")
    return station


def check():
    for i in range(PEOPLE):
        call("people/invite", name=f"Person {i}", email=f"p{i}@example.com", role="operator")
    people = [it["id"] for it in call("people/list") if it["role"] == "operator"]
    stations = [add_station(number, random.sample(people, CREW)) for number in range(STATIONS)]
    check_board()

    for number, station in enumerate(stations):
        publish(station, rewritten(number), later="2999-01-01T00:00:00Z")
    posts = check_board()
    assert all(post["ahead"]["progress"]["standing"] == "suspended" for post in posts)
    assert len(timed("board/waiting")["ahead"]) == STATIONS * CREW
    check_plan_changes(stations[0], next(it for it in posts if it["station_id"] == stations[0]))
    check_shift(people)


def check_board():
    posts = timed("board/overview")["posts"]
    standings = [post["progress"]["standing"] for post in posts]
    assert standings.count("qualified") == STATIONS * CREW // REVISIONS
    assert standings.count("suspended") == STATIONS * CREW - standings.count("qualified")
    return posts


def check_plan_changes(station, post):
    def outlook():
        return timed("schedules/outlook", station_id=station)

    coming = REVISIONS + 1
    timed("procedures/revision", station_id=station, number=coming)
    lesson = timed("training/lesson", person_id=post["person_id"], station_id=station, revision=coming)
    timed("sign_offs/record_demonstration", seen=lesson["sheet"], note="")
    timed("schedules/move", seen=outlook()["start"]["plan"], takes_effect_at="2998-01-01T00:00:00Z")
    timed("schedules/withdraw", seen=outlook()["recall"], reason="é" * 500)
    publish(station, rewritten(0), later="2999-01-01T00:00:00Z")
    timed("schedules/start_now", seen=outlook()["start"])
    assert timed("procedures/one", station_id=station)["summary"]["revision"] == coming + 1


def check_shift(people):
    """Everyone is recorded at once on the longest procedure, and then on its rewriting."""
    station = call("stations/add", details={"code": "Shift", "name": "Mixer", "area": "A"})
    publish(station, rewritten(0))
    publish(station, rewritten(0), later="2999-01-01T00:00:00Z")
    call("crews/assign", station_id=station, person_ids=people)
    for revision, learned in [(1, None), (2, 1)]:
        shared = {"station_id": station, "revision": revision, "learned": learned}
        watched = [it["trainee"] for it in timed("training/classmates", shared=shared)]
        assert len(watched) == PEOPLE
        timed("sign_offs/record_demonstrations", shared=shared, watched=watched, note="é" * 500)
        assert call("training/classmates", shared=shared) == []


random.seed(1)
with running():
    check()
