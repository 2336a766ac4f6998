"""What the scripts here and in slow/ share. It has no #! line, so it isn't run as one of them.

VALUE_BYTES pads the values of `attributes`, up to 1000."""

import json
import math
import os
import subprocess
import time
import urllib.error
import urllib.request

ADMIN = "the admin's token for scripts"
PORTS = [int(os.environ["PORT"]), int(os.environ["PORT"]) + 1]
VALUE_BYTES = int(os.environ.get("VALUE_BYTES", 0))
MAX_WRITES = 200_000


# The server and its database


def serve(scene):
    """Plays the scene on two copies of the server."""
    settings = [{**os.environ, "PORT": str(port), "ADMIN_TOKEN": ADMIN} for port in PORTS]
    servers = [subprocess.Popen([os.environ["PROGRAM"]], env=env) for env in settings]
    try:
        for port in PORTS:
            wait_until_up(port)
        scene()
    finally:
        for server in servers:
            server.terminate()
        for server in servers:
            server.wait()


def wait_until_up(port):
    for _ in range(600):
        try:
            return call(ADMIN, "GET", "/edits", port=port)
        except OSError:
            time.sleep(0.1)
    raise SystemExit("the server didn't start")


def psql(statement):
    subprocess.run(["psql", "-Xq", "-c", statement, os.environ["DATABASE_URL"]], check=True)


def freeze_statistics():
    """Takes the catalog's statistics for the last time. Autovacuum could otherwise refresh them in
    time, and hide a slow request."""
    psql("alter table cell set (autovacuum_enabled = false)")
    psql("analyze")


def empty_database():
    psql("set client_min_messages = warning; drop schema public cascade; create schema public")


# Requests


def call(token, method, path, body=None, status=200, port=PORTS[0]):
    request = urllib.request.Request(
        f"http://127.0.0.1:{port}{path}",
        method=method,
        data=None if body is None else json.dumps(body).encode(),
        headers={"authorization": f"Bearer {token}", "content-type": "application/json"},
    )
    try:
        reply = urllib.request.urlopen(request, timeout=300)
    except urllib.error.HTTPError as refusal:
        reply = refusal
    text = reply.read()
    assert reply.status == status, (method, path, reply.status, text[:300])
    return json.loads(text)


def seconds_for(*request):
    """Takes the arguments of `call`, and returns how long that took, and its reply."""
    start = time.monotonic()
    reply = call(*request)
    return time.monotonic() - start, reply


def timed(name, *request, within=math.inf):
    """Like `call`, but prints how long it took, and fails unless that's `within` so many seconds."""
    seconds, reply = seconds_for(*request)
    print(f"{name}: {seconds:.1f} s", flush=True)
    assert seconds < within, f"{name} was slow. It was due within {within:.1f} s"
    return reply


def hire(name, role):
    account = call(ADMIN, "POST", "/accounts", {"name": name, "role": role}, 201)
    return call(ADMIN, "POST", f"/accounts/{account['id']}/token", status=201)["token"]


def catalog():
    records = {}
    for kind in ["product", "brand", "category"]:
        page = {"next": ""}
        while "next" in page:
            page = call(ADMIN, "GET", f"/catalog/{kind}?after={page['next']}")
            records.update({record["key"]: record for record in page["items"]})
    return records


# Jobs


def create(kind, key, **fields):
    return {"op": "create", "kind": kind, "key": key, "fields": {"name": key, **fields}}


def delete(kind, key):
    return {"op": "delete", "kind": kind, "key": key}


def update_products(select, **fields):
    return {"op": "update_products", "select": select, "fields": fields}


def attributes(value, count=10):
    return {f"a{n}": value.ljust(VALUE_BYTES, ".") for n in range(count)}


def run_job(author, steps):
    """Returns how long the job took, and its id."""
    seconds, receipt = seconds_for(author, "POST", "/jobs", {"operations": steps}, 201)
    return seconds, receipt["edit_id"]


def rewrite(author, keys, value):
    """Runs a job that gives each of those products ten attributes with that value."""
    return run_job(author, [update_products({"keys": keys}, attributes=attributes(value))])
