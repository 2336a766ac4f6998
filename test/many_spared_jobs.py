#!/usr/bin/env python3
"""Settles a job whose leftovers were each spared by the undo of a different large job. That has to
take less time than one of those undos did."""

from harness import call, create, hire, run_job, seconds_for, serve, timed, update_products

KEYS = [f"p{n}" for n in range(20_000)]
SPARED = sorted(KEYS[:15])


def scene():
    meg = hire("meg", "manager")
    run_job(meg, [create("product", key) for key in KEYS])

    def reprice(keys, cents):
        return run_job(meg, [update_products({"keys": keys}, price_cents=cents)])[1]

    oldest, due, undos = reprice(SPARED, 1), [], []
    for key in SPARED:
        job = reprice(KEYS, 2)
        undos.append(seconds_for(meg, "POST", f"/jobs/{job}/undo?except=product/{key}")[0])
        due.append((key, "spared", job))

    as_of = call(meg, "POST", f"/jobs/{oldest}/undo")["job"]["undone_by"]
    choice = {"as_of": as_of, "state": "changed"}
    settled = timed("settle", meg, "POST", f"/jobs/{oldest}/leftovers", choice, within=max(undos))
    assert [(s["key"], s["reason"], s["later_edit"]["id"]) for s in settled["skipped"]] == due


if __name__ == "__main__":
    serve(scene)
