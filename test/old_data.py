#!/usr/bin/env python3
"""Opens data that the build before coming revisions saved. The answers are those that it gave."""
import os
import tarfile

from support.server import call, running

os.mkdir("data", 0o700)
with tarfile.open(os.path.join(os.path.dirname(__file__), "support/before_schedules.tar.gz")) as old:
    for file in old:
        with open(os.path.join("data", file.name), "wb") as copy:
            copy.write(old.extractfile(file).read())

with running():
    posts = call("board/overview")["posts"]
    assert [(it["person_name"], it["progress"]["standing"], it.get("asked_at")) for it in posts] == [
        ("Bia", "suspended", None),
        ("Admin", "untrained", "2027-01-08T17:15:11.909Z"),
        ("Caio", "untrained", None),
        ("Ana", "to_read", None),
        ("Davi", "qualified", None),
    ]

    records = call("training/all_records")
    assert [(it["person"], it["kind"], it["revision"]) for it in records] == [
        ("Davi", "demonstration", 3),
        ("Caio", "revocation", 2),
        ("Caio", "demonstration", 2),
        ("Ana", "demonstration", 2),
        ("Caio", "demonstration", 1),
        ("Bia", "demonstration", 1),
        ("Ana", "demonstration", 1),
    ]

    history = call("procedures/one", station_id=posts[0]["station_id"])["history"]
    assert [(it["stage"], it["published_at"], it["takes_effect_at"]) for it in history] == [
        ("in_effect", at, at)
        for at in ["2027-01-08T17:15:11.903Z", "2027-01-08T17:15:11.888Z", "2027-01-08T17:15:11.869Z"]
    ]
