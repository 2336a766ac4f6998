#!/usr/bin/env python3
"""Undoes two of the largest jobs oldest first, and then lists and settles all that the first left."""

from harness import MAX_WRITES, call, catalog, create, hire, rewrite, run_job, serve, timed


def scene():
    meg = hire("meg", "manager")
    keys = [f"p{n}" for n in range(MAX_WRITES // 10)]
    # Some of the attributes go back to a value, and the rest to nothing.
    products = [create("product", key, attributes={"a0": key, "a4": "original"}) for key in keys]
    run_job(meg, products)

    original = catalog()
    (_, first), (usual, second) = rewrite(meg, keys, "first"), rewrite(meg, keys, "second")
    limit = 5 * usual + 2
    for job in [first, second]:
        call(meg, "POST", f"/jobs/{job}/undo?limit=1")

    path = f"/jobs/{first}/leftovers"
    page = timed("list", meg, "GET", f"{path}?limit=3&offset=3", within=limit)
    counts = {"right": 0, "blocked": 0, "still_wrong": MAX_WRITES, "changed": 0}
    assert page["counts"] == counts and page["by_author"] == {"meg": counts}
    assert [item["field"] for item in page["items"]] == [f"attributes.a{n}" for n in [3, 4, 5]]
    assert page["next_offset"] == 6

    choice = {"as_of": page["as_of"], "state": "still_wrong"}
    settled = timed("settle", meg, "POST", path, choice, 201, within=limit)
    assert (settled["writes"], settled["skipped_count"]) == (MAX_WRITES, 0)
    assert catalog() == original

    again = timed("settle again", meg, "POST", path, choice, within=limit)
    assert (again["writes"], again["skipped_count"], len(again["skipped"])) == (0, MAX_WRITES, 1000)
    page = timed("list again", meg, "GET", f"{path}?limit=10000", within=limit)
    assert page["counts"]["right"] == MAX_WRITES


if __name__ == "__main__":
    serve(scene)
