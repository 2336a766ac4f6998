#!/usr/bin/env python3
"""Runs the largest job that's allowed through the built program, and undoes it on one copy of the
server while colleagues keep editing on another."""

import threading
import time
from concurrent.futures import ThreadPoolExecutor

from harness import (
    MAX_WRITES,
    PORTS,
    attributes,
    call,
    catalog,
    create,
    delete,
    hire,
    serve,
    timed,
    update_products,
)

PRODUCTS = 19_999  # The job writes ten cells of each, and ten of its brands and its category.
BRANDS = ["b0", "b1", "b2", "b3"]


def stock_shop(editor):
    steps = [create("category", "shoes")] + [create("brand", key) for key in BRANDS]
    for n in range(PRODUCTS):
        links = {"brand": BRANDS[n % 4], "add_categories": ["shoes"]}
        steps.append(create("product", f"p{n}", attributes=attributes(f"old {n}", 7), **links))
    for start in range(0, len(steps), 4000):
        timed("import", editor, "POST", "/jobs", {"operations": steps[start : start + 4000]}, 201)


def mistake():
    links = {"remove_categories": ["shoes"], "add_categories": ["sale"]}
    move = update_products({"category": "shoes"}, attributes=attributes("wrong", 7), **links)
    return [create("category", "sale"), move] + [delete("brand", key) for key in BRANDS]


def keep_editing(editor, keys, stop):
    """Edits products until it's stopped, and returns the keys of those that it edited."""
    for count, key in enumerate(keys, 1):
        body = {"attributes": {"a0": "mine"}}
        call(editor, "PATCH", f"/catalog/product/{key}", body, port=PORTS[1])
        if stop.wait(0.05):
            break
    return keys[:count]


def scene():
    ann, bo, meg = hire("ann", "editor"), hire("bo", "editor"), hire("meg", "manager")
    stock_shop(ann)
    expected = catalog()

    one_more = {"op": "update", "kind": "product", "key": "p0", "fields": {"price_cents": 1}}
    call(ann, "POST", "/jobs", {"operations": mistake() + [one_more]}, 413)
    job = timed("job", ann, "POST", "/jobs", {"operations": mistake()}, 201)
    assert job["writes"] == MAX_WRITES
    undo = f"/jobs/{job['edit_id']}/undo?limit=10000"
    assert timed("preview", meg, "GET", undo)["restore_count"] == MAX_WRITES

    stop = threading.Event()
    with ThreadPoolExecutor(4) as pool:
        shares = [[f"p{n}" for n in range(first, PRODUCTS, 4)] for first in range(4)]
        colleagues = [pool.submit(keep_editing, bo, keys, stop) for keys in shares]
        try:
            time.sleep(0.5)
            report = timed("undo", meg, "POST", undo)
        finally:
            stop.set()
    edited = {key for colleague in colleagues for key in colleague.result()}

    assert report["restore_count"] + report["conflict_count"] == MAX_WRITES
    for conflict in report["conflicts"]:
        assert conflict["key"] in edited and conflict["later_edit"]["author"] == "bo"
    assert timed("undo again", meg, "POST", undo) == {**report, "status": "already_undone"}
    for key in edited:
        expected[key]["attributes"]["a0"] = "mine"
    assert catalog() == expected


if __name__ == "__main__":
    serve(scene)
