#!/usr/bin/env python3
"""Runs the built server on a large factory, whose first procedure is as long as one can be."""
import http.client
import json
import os
import random
import subprocess
import time
import uuid

PEOPLE, STATIONS, CREW, REVISIONS = 60, 40, 12, 4
cookie = ""


def call(export, **arguments):
    global cookie
    connection = http.client.HTTPConnection("127.0.0.1", int(os.environ["PORT"]), timeout=30)
    connection.request("POST", "/_calls/" + export, json.dumps(arguments), {
        "content-type": "application/json",
        "origin": os.environ["URL"].rstrip("/"),
        "cookie": cookie,
        "idempotency-key": str(uuid.uuid4()),
    })
    reply = connection.getresponse()
    body = reply.read()
    assert reply.status == 200, (export, reply.status, body[:300])
    cookie = "; ".join(it.split(";")[0] for it in reply.headers.get_all("set-cookie", [])) or cookie
    return json.loads(body)


def sign_in():
    for _ in range(100):
        try:
            return call("account/sign_in", email="admin@example.com", password="a-password")
        except ConnectionError:
            time.sleep(0.1)
    raise SystemExit("the server didn't start")


def sentence(length):
    return " ".join(f"ação{random.randrange(5000)}" for _ in range(length))[:length]


def publish(station, texts):
    proposal = call("drafting/open", station_id=station)["proposal"]
    steps = [{"id": i, "text": text, "is_critical": i == 0} for i, text in enumerate(texts)]
    draft = {"steps": steps, "note": ""}
    call("drafting/save", station_id=station, change={"was": proposal["draft"], "now": draft})
    call("drafting/publish", seen={**proposal, "draft": draft})


def add_station(number, crew):
    """Each revision rewrites every step, and is learned by an equal share of the crew."""
    count, length = (100, 500) if number == 0 else (30, 120)
    station = call("stations/add", details={"code": f"P{number}", "name": "Mixer", "area": "A"})
    for revision in range(1, REVISIONS + 1):
        publish(station, [sentence(length) for _ in range(count)])
        learners = crew[revision - 1::REVISIONS]
        call("crews/assign", station_id=station, person_ids=learners)
        for person in learners:
            sheet = {"person_id": person, "station_id": station, "revision": revision, "entry_count": 0}
            call("sign_offs/record_demonstration", seen=sheet, note="")


def check():
    sign_in()
    for i in range(PEOPLE):
        call("people/invite", name=f"Person {i}", email=f"p{i}@example.com", role="operator")
    people = [it["id"] for it in call("people/list") if it["role"] == "operator"]
    for number in range(STATIONS):
        add_station(number, random.sample(people, CREW))

    start = time.monotonic()
    standings = [post["progress"]["standing"] for post in call("board/overview")["posts"]]
    took = time.monotonic() - start
    print(f"The board took {took:.3f} s.")
    assert standings.count("qualified") == STATIONS * CREW // REVISIONS
    assert standings.count("suspended") == STATIONS * CREW - standings.count("qualified")
    assert took < 5


random.seed(1)
settings = {"ADMIN_EMAIL": "admin@example.com", "ADMIN_PASSWORD": "a-password", "SMTP": "log"}
server = subprocess.Popen(
    [os.environ["PROGRAM"]], env={**os.environ, **settings},
    stdout=subprocess.DEVNULL, stderr=subprocess.DEVNULL,
)
try:
    check()
finally:
    server.terminate()
    server.wait()
