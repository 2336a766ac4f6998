#!/usr/bin/env python3
"""Undoes two of the largest jobs oldest first, so that every field of the second is revived."""

from harness import MAX_WRITES, attributes, call, create, hire, rewrite, run_job, serve, timed


def fields_in(items):
    return [(item["kind"], item["key"], item["field"], item["to"]) for item in items]


def scene():
    meg = hire("meg", "manager")
    keys = [f"p{n}" for n in range(MAX_WRITES // 10)]
    run_job(meg, [create("product", key) for key in keys])

    (_, first), (usual, second) = rewrite(meg, keys, "first"), rewrite(meg, keys, "second")
    undone = call(meg, "POST", f"/jobs/{first}/undo")
    assert (undone["conflict_count"], undone["revived_count"]) == (MAX_WRITES, 0)

    undo = f"/jobs/{second}/undo?limit=3&offset=3"
    for name, method in [("preview", "GET"), ("undo", "POST"), ("undo again", "POST")]:
        report = timed(name, meg, method, undo, within=5 * usual + 2)
        assert report["restore_count"] == report["revived_count"] == MAX_WRITES
        assert len(report["revived"]) == 3 and report["next_offset"] == 6
        assert fields_in(report["revived"]) == fields_in(report["restores"])
        for item in report["revived"]:
            assert item["undone_job"] == undone["job"] and item["before_undone_job"] is None

    assert call(meg, "GET", "/catalog/product/p0")["attributes"] == attributes("first")


if __name__ == "__main__":
    serve(scene)
