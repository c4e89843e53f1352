"""Starts the built server for a script, and calls it as its admin."""
import contextlib
import http.client
import json
import os
import subprocess
import time
import uuid

cookie = ""


def call(export, **arguments):
    global cookie
    connection = http.client.HTTPConnection("127.0.0.1", int(os.environ["PORT"]), timeout=30)
    connection.request("POST", "/_calls/" + export, json.dumps(arguments), {
        "content-type": "application/json",
        "origin": os.environ["URL"].rstrip("/"),
        "cookie": cookie,
        "idempotency-key": str(uuid.uuid4()),
    })
    reply = connection.getresponse()
    body = reply.read()
    assert reply.status == 200, (export, reply.status, body[:300])
    cookie = "; ".join(it.split(";")[0] for it in reply.headers.get_all("set-cookie", [])) or cookie
    return json.loads(body)


def sign_in():
    for _ in range(100):
        try:
            return call("account/sign_in", email="admin@example.com", password="a-password")
        except ConnectionError:
            time.sleep(0.1)
    raise SystemExit("the server didn't start")


@contextlib.contextmanager
def running():
    settings = {"ADMIN_EMAIL": "admin@example.com", "ADMIN_PASSWORD": "a-password", "SMTP": "log"}
    server = subprocess.Popen(
        [os.environ["PROGRAM"]], env={**os.environ, **settings},
        stdout=subprocess.DEVNULL, stderr=subprocess.DEVNULL,
    )
    try:
        sign_in()
        yield
    finally:
        server.terminate()
        server.wait()
