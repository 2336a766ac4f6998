#!/usr/bin/env python3
"""Undoes a small job after large ones on other records, which mustn't make it slower."""

from largest_job import attributes, call, create, hire, serve
from widest_record import seconds_for


def scene():
    meg = hire("meg", "manager")
    job = call(meg, "POST", "/jobs", {"operations": [create("brand", "mistake")]}, 201)
    undo = f"/jobs/{job['edit_id']}/undo"

    def preview_seconds():
        return min(seconds_for(meg, "GET", undo)[0] for _ in range(8))

    at_first = preview_seconds()
    for night in range(3):
        fields = attributes("imported")
        products = [create("product", f"p{night}-{n}", attributes=fields) for n in range(10_000)]
        call(meg, "POST", "/jobs", {"operations": products}, 201)

    at_last = preview_seconds()
    assert at_last < 10 * at_first + 0.2, f"a preview took {at_first:.3f} s, and then {at_last:.3f} s"
    assert call(meg, "POST", undo)["restore_count"] == 2


if __name__ == "__main__":
    serve(scene)
