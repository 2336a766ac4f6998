#!/usr/bin/env python3
"""Settles a job whose leftovers were each spared by the undo of a different large job. That has to
take less time than one of those undos did."""

from largest_job import call, create, hire, serve
from widest_record import seconds_for

KEYS = [f"p{n}" for n in range(20_000)]
SPARED = sorted(KEYS[:15])


def scene():
    meg = hire("meg", "manager")
    call(meg, "POST", "/jobs", {"operations": [create("product", key) for key in KEYS]}, 201)

    def reprice(keys, cents):
        step = {"op": "update_products", "select": {"keys": keys}, "fields": {"price_cents": cents}}
        return call(meg, "POST", "/jobs", {"operations": [step]}, 201)["edit_id"]

    oldest, due, undos = reprice(SPARED, 1), [], []
    for key in SPARED:
        job = reprice(KEYS, 2)
        undos.append(seconds_for(meg, "POST", f"/jobs/{job}/undo?except=product/{key}")[0])
        due.append((key, "spared", job))

    as_of = call(meg, "POST", f"/jobs/{oldest}/undo")["job"]["undone_by"]
    choice = {"as_of": as_of, "state": "changed"}
    seconds, settled = seconds_for(meg, "POST", f"/jobs/{oldest}/leftovers", choice)
    print(f"settle: {seconds:.1f} s", flush=True)
    assert seconds < max(undos), f"that was slow. An undo took up to {max(undos):.1f} s"
    assert [(s["key"], s["reason"], s["later_edit"]["id"]) for s in settled["skipped"]] == due


if __name__ == "__main__":
    serve(scene)
