#!/usr/bin/env python3
"""Runs the largest job that's allowed through the built program, and undoes it on one copy of the
server while colleagues keep editing on another. VALUE_BYTES pads each attribute, up to 1000."""

import json
import os
import subprocess
import threading
import time
import urllib.error
import urllib.request
from concurrent.futures import ThreadPoolExecutor

ADMIN = "a token for the largest job"
PORTS = [int(os.environ["PORT"]), int(os.environ["PORT"]) + 1]
VALUE_BYTES = int(os.environ.get("VALUE_BYTES", 0))
MAX_WRITES = 200_000
PRODUCTS = 19_999  # The job writes ten cells of each, and ten of its brands and its category.
BRANDS = ["b0", "b1", "b2", "b3"]


def call(token, method, path, body=None, status=200, port=PORTS[0]):
    request = urllib.request.Request(
        f"http://127.0.0.1:{port}{path}",
        method=method,
        data=None if body is None else json.dumps(body).encode(),
        headers={"authorization": f"Bearer {token}", "content-type": "application/json"},
    )
    try:
        reply = urllib.request.urlopen(request, timeout=300)
    except urllib.error.HTTPError as refusal:
        reply = refusal
    text = reply.read()
    assert reply.status == status, (method, path, reply.status, text[:300])
    return json.loads(text)


def timed(name, *arguments, **options):
    start = time.monotonic()
    reply = call(*arguments, **options)
    print(f"{name}: {time.monotonic() - start:.1f} s", flush=True)
    return reply


def wait_until_up(port):
    for _ in range(600):
        try:
            return call(ADMIN, "GET", "/edits", port=port)
        except OSError:
            time.sleep(0.1)
    raise SystemExit("the server didn't start")


def hire(name, role):
    account = call(ADMIN, "POST", "/accounts", {"name": name, "role": role}, 201)
    return call(ADMIN, "POST", f"/accounts/{account['id']}/token", status=201)["token"]


def catalog():
    records = {}
    for kind in ["product", "brand", "category"]:
        page = {"next": ""}
        while "next" in page:
            page = call(ADMIN, "GET", f"/catalog/{kind}?after={page['next']}")
            records.update({record["key"]: record for record in page["items"]})
    return records


def attributes(value):
    return {f"a{n}": value.ljust(VALUE_BYTES, ".") for n in range(7)}


def create(kind, key, **fields):
    return {"op": "create", "kind": kind, "key": key, "fields": {"name": key, **fields}}


def stock_shop(editor):
    steps = [create("category", "shoes")] + [create("brand", key) for key in BRANDS]
    for n in range(PRODUCTS):
        links = {"brand": BRANDS[n % 4], "add_categories": ["shoes"]}
        steps.append(create("product", f"p{n}", attributes=attributes(f"old {n}"), **links))
    for start in range(0, len(steps), 4000):
        timed("import", editor, "POST", "/jobs", {"operations": steps[start : start + 4000]}, 201)


def mistake():
    fields = {
        "remove_categories": ["shoes"],
        "add_categories": ["sale"],
        "attributes": attributes("wrong"),
    }
    move = {"op": "update_products", "select": {"category": "shoes"}, "fields": fields}
    deletions = [{"op": "delete", "kind": "brand", "key": key} for key in BRANDS]
    return [create("category", "sale"), move] + deletions


def keep_editing(editor, keys, stop):
    """Edits products until it's stopped, and returns the keys of those that it edited."""
    for count, key in enumerate(keys, 1):
        body = {"attributes": {"a0": "mine"}}
        call(editor, "PATCH", f"/catalog/product/{key}", body, port=PORTS[1])
        if stop.wait(0.05):
            break
    return keys[:count]


def scene():
    ann, bo, meg = hire("ann", "editor"), hire("bo", "editor"), hire("meg", "manager")
    stock_shop(ann)
    expected = catalog()

    one_more = {"op": "update", "kind": "product", "key": "p0", "fields": {"price_cents": 1}}
    call(ann, "POST", "/jobs", {"operations": mistake() + [one_more]}, 413)
    job = timed("job", ann, "POST", "/jobs", {"operations": mistake()}, 201)
    assert job["writes"] == MAX_WRITES
    undo = f"/jobs/{job['edit_id']}/undo?limit=10000"
    assert timed("preview", meg, "GET", undo)["restore_count"] == MAX_WRITES

    stop = threading.Event()
    with ThreadPoolExecutor(4) as pool:
        shares = [[f"p{n}" for n in range(first, PRODUCTS, 4)] for first in range(4)]
        colleagues = [pool.submit(keep_editing, bo, keys, stop) for keys in shares]
        try:
            time.sleep(0.5)
            report = timed("undo", meg, "POST", undo)
        finally:
            stop.set()
    edited = {key for colleague in colleagues for key in colleague.result()}

    assert report["restore_count"] + report["conflict_count"] == MAX_WRITES
    for conflict in report["conflicts"]:
        assert conflict["key"] in edited and conflict["later_edit"]["author"] == "bo"
    assert timed("undo again", meg, "POST", undo) == {**report, "status": "already_undone"}
    for key in edited:
        expected[key]["attributes"]["a0"] = "mine"
    assert catalog() == expected


def serve(scene):
    """Plays the scene on two copies of the server. The other scripts use this too."""
    settings = [{**os.environ, "PORT": str(port), "ADMIN_TOKEN": ADMIN} for port in PORTS]
    servers = [subprocess.Popen([os.environ["PROGRAM"]], env=env) for env in settings]
    try:
        for port in PORTS:
            wait_until_up(port)
        scene()
    finally:
        for server in servers:
            server.terminate()
        for server in servers:
            server.wait()


if __name__ == "__main__":
    serve(scene)
