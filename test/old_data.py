#!/usr/bin/env python3
"""Opens data that earlier builds saved."""
import os
import re
import shutil
import tarfile

from support.server import call, running


def unpack(name):
    shutil.rmtree("data", ignore_errors=True)
    os.mkdir("data", 0o700)
    with tarfile.open(os.path.join(os.path.dirname(__file__), "support", name)) as old:
        for file in old:
            with open(os.path.join("data", file.name), "wb") as copy:
                copy.write(old.extractfile(file).read())


# This is from before coming revisions, and the answers are those that its build gave.
unpack("before_schedules.tar.gz")
with running():
    posts = call("board/overview")["posts"]
    assert [(it["person_name"], it["progress"]["standing"], it.get("asked_at")) for it in posts] == [
        ("Bia", "suspended", None),
        ("Admin", "untrained", "2027-01-08T17:15:11.909Z"),
        ("Caio", "untrained", None),
        ("Ana", "to_read", None),
        ("Davi", "qualified", None),
    ]

    records = call("training/all_records")
    assert [(it["person"], it["kind"], it["revision"]) for it in records] == [
        ("Davi", "demonstration", 3),
        ("Caio", "revocation", 2),
        ("Caio", "demonstration", 2),
        ("Ana", "demonstration", 2),
        ("Caio", "demonstration", 1),
        ("Bia", "demonstration", 1),
        ("Ana", "demonstration", 1),
    ]

    history = call("procedures/one", station_id=posts[0]["station_id"])["history"]
    assert [(it["stage"], it["published_at"], it["takes_effect_at"]) for it in history] == [
        ("in_effect", at, at)
        for at in ["2027-01-08T17:15:11.903Z", "2027-01-08T17:15:11.888Z", "2027-01-08T17:15:11.869Z"]
    ]

# Ana has learned a revision that was published while "2-" was wording.
unpack("hyphen_labels.tar.gz")
with running():
    station = call("board/overview")["posts"][0]["station_id"]
    published = call("drafting/open", station_id=station)["published"]
    assert [step["text"] for step in published] == [
        "Preparo da base", "1-Pese a glicerina", "2-Aqueça a 70 °C", "3-Misture por 10 min"
    ]

    for label in [r"\1 - ", r"\1- ", r"1\1-"]:
        proposal = call("drafting/open", station_id=station)["proposal"]
        steps = [{**step, "text": re.sub(r"^(\d)-", label, step["text"])} for step in published]
        draft = {"steps": steps, "note": ""}
        call("drafting/save", station_id=station, change={"was": proposal["draft"], "now": draft})
        call("drafting/publish", seen={**proposal, "draft": draft})
        progress = call("board/overview")["posts"][0]["progress"]
        assert (progress["standing"], progress["learned"]) == ("qualified", 1), (label, progress)
