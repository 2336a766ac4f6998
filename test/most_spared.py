#!/usr/bin/env python3
"""Undoes the largest job, except for as many records as are allowed. That has to take about as long
as undoing all of it."""

from harness import (
    MAX_WRITES,
    attributes,
    call,
    catalog,
    create,
    hire,
    rewrite,
    run_job,
    seconds_for,
    serve,
    timed,
)


def scene():
    meg = hire("meg", "manager")
    keys = [f"p{n}" for n in range(MAX_WRITES // 10)]
    run_job(meg, [create("product", key) for key in keys])
    expected = catalog()

    _, job = rewrite(meg, keys, "wrong")
    usual, _ = seconds_for(meg, "POST", f"/jobs/{job}/undo")
    print(f"without except: {usual:.1f} s", flush=True)
    limit = 3 * usual + 2

    _, job = rewrite(meg, keys, "wrong")
    spared = keys[::200]
    undo = f"/jobs/{job}/undo?except=" + ",".join(f"product/{key}" for key in spared)
    call(meg, "POST", f"{undo},product/p1", status=400)
    report = timed("undo", meg, "POST", undo, within=limit)
    assert (report["restore_count"], report["spared_count"]) == (199_000, 1000)
    assert [item["key"] for item in report["spared"]] == sorted(spared * 10)
    again = timed("report", meg, "GET", f"/jobs/{job}/undo", within=limit)
    assert again == {**report, "status": "already_undone"}
    assert timed("leftovers", meg, "GET", f"/jobs/{job}/leftovers", within=limit)["items"] == []

    for key in spared:
        expected[key]["attributes"] = attributes("wrong")
    assert catalog() == expected


if __name__ == "__main__":
    serve(scene)
