#!/usr/bin/env python3
"""Undoes two of the largest jobs oldest first, so that every field of the second is revived."""

from largest_job import MAX_WRITES, VALUE_BYTES, call, create, hire, serve
from widest_record import seconds_for


def attributes(value):
    return {f"a{n}": value.ljust(VALUE_BYTES, ".") for n in range(10)}


def fields_in(items):
    return [(item["kind"], item["key"], item["field"], item["to"]) for item in items]


def scene():
    meg = hire("meg", "manager")
    keys = [f"p{n}" for n in range(MAX_WRITES // 10)]
    call(meg, "POST", "/jobs", {"operations": [create("product", key) for key in keys]}, 201)

    def rewrite(value):
        fields = {"attributes": attributes(value)}
        step = {"op": "update_products", "select": {"keys": keys}, "fields": fields}
        seconds, job = seconds_for(meg, "POST", "/jobs", {"operations": [step]}, 201)
        return seconds, job["edit_id"]

    (_, first), (usual, second) = rewrite("first"), rewrite("second")
    undone = call(meg, "POST", f"/jobs/{first}/undo")
    assert (undone["conflict_count"], undone["revived_count"]) == (MAX_WRITES, 0)

    for method in ["GET", "POST", "POST"]:
        seconds, report = seconds_for(meg, method, f"/jobs/{second}/undo?limit=3&offset=3")
        print(f"{report['status']}: {seconds:.1f} s", flush=True)
        assert seconds < 5 * usual + 2, f"that was slow. The job took {usual:.1f} s"
        assert report["restore_count"] == report["revived_count"] == MAX_WRITES
        assert len(report["revived"]) == 3 and report["next_offset"] == 6
        assert fields_in(report["revived"]) == fields_in(report["restores"])
        for item in report["revived"]:
            assert item["undone_job"] == undone["job"] and item["before_undone_job"] is None

    assert call(meg, "GET", "/catalog/product/p0")["attributes"] == attributes("first")


if __name__ == "__main__":
    serve(scene)
