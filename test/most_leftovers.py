#!/usr/bin/env python3
"""Undoes two of the largest jobs oldest first, and then lists and settles all that the first left."""

from largest_job import MAX_WRITES, call, catalog, create, hire, serve
from most_warnings import attributes
from widest_record import seconds_for


def scene():
    meg = hire("meg", "manager")
    keys = [f"p{n}" for n in range(MAX_WRITES // 10)]
    # Some of the attributes go back to a value, and the rest to nothing.
    products = [create("product", key, attributes={"a0": key, "a4": "original"}) for key in keys]
    call(meg, "POST", "/jobs", {"operations": products}, 201)

    def rewrite(value):
        fields = {"attributes": attributes(value)}
        step = {"op": "update_products", "select": {"keys": keys}, "fields": fields}
        seconds, job = seconds_for(meg, "POST", "/jobs", {"operations": [step]}, 201)
        return seconds, job["edit_id"]

    def promptly(name, *arguments):
        seconds, reply = seconds_for(meg, *arguments)
        print(f"{name}: {seconds:.1f} s", flush=True)
        assert seconds < 5 * usual + 2, f"{name} was slow. A job took {usual:.1f} s"
        return reply

    original = catalog()
    (_, first), (usual, second) = rewrite("first"), rewrite("second")
    for job in [first, second]:
        call(meg, "POST", f"/jobs/{job}/undo?limit=1")

    path = f"/jobs/{first}/leftovers"
    page = promptly("list", "GET", f"{path}?limit=3&offset=3")
    counts = {"right": 0, "blocked": 0, "still_wrong": MAX_WRITES, "changed": 0}
    assert page["counts"] == counts and page["by_author"] == {"meg": counts}
    assert [item["field"] for item in page["items"]] == [f"attributes.a{n}" for n in [3, 4, 5]]
    assert page["next_offset"] == 6

    choice = {"as_of": page["as_of"], "state": "still_wrong"}
    settled = promptly("settle", "POST", path, choice, 201)
    assert (settled["writes"], settled["skipped_count"]) == (MAX_WRITES, 0)
    assert catalog() == original

    again = promptly("settle again", "POST", path, choice)
    assert (again["writes"], again["skipped_count"], len(again["skipped"])) == (0, MAX_WRITES, 1000)
    assert promptly("list again", "GET", f"{path}?limit=10000")["counts"]["right"] == MAX_WRITES


if __name__ == "__main__":
    serve(scene)
