#!/usr/bin/env python3
"""Undoes the largest job, except for as many records as are allowed. That has to take about as long
as undoing all of it."""

from largest_job import MAX_WRITES, call, catalog, create, hire, serve
from most_warnings import attributes
from widest_record import seconds_for


def scene():
    meg = hire("meg", "manager")
    keys = [f"p{n}" for n in range(MAX_WRITES // 10)]
    call(meg, "POST", "/jobs", {"operations": [create("product", key) for key in keys]}, 201)
    expected = catalog()

    def rewrite():
        fields = {"attributes": attributes("wrong")}
        step = {"op": "update_products", "select": {"keys": keys}, "fields": fields}
        return call(meg, "POST", "/jobs", {"operations": [step]}, 201)["edit_id"]

    usual, _ = seconds_for(meg, "POST", f"/jobs/{rewrite()}/undo")
    print(f"without except: {usual:.1f} s", flush=True)

    def promptly(name, *arguments):
        seconds, reply = seconds_for(meg, *arguments)
        print(f"{name}: {seconds:.1f} s", flush=True)
        assert seconds < 3 * usual + 2, f"{name} was slow"
        return reply

    job, spared = rewrite(), keys[::200]
    undo = f"/jobs/{job}/undo?except=" + ",".join(f"product/{key}" for key in spared)
    call(meg, "POST", f"{undo},product/p1", status=400)
    report = promptly("undo", "POST", undo)
    assert (report["restore_count"], report["spared_count"]) == (199_000, 1000)
    assert [item["key"] for item in report["spared"]] == sorted(spared * 10)
    assert promptly("report", "GET", f"/jobs/{job}/undo") == {**report, "status": "already_undone"}
    assert promptly("leftovers", "GET", f"/jobs/{job}/leftovers")["items"] == []

    for key in spared:
        expected[key]["attributes"] = attributes("wrong")
    assert catalog() == expected


if __name__ == "__main__":
    serve(scene)
