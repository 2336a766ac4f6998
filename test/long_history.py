#!/usr/bin/env python3
"""Undoes a small job after large ones on other records, which mustn't make it slower."""

from harness import attributes, call, create, hire, run_job, seconds_for, serve


def scene():
    meg = hire("meg", "manager")
    _, job = run_job(meg, [create("brand", "mistake")])
    undo = f"/jobs/{job}/undo"

    def preview_seconds():
        return min(seconds_for(meg, "GET", undo)[0] for _ in range(8))

    at_first = preview_seconds()
    for night in range(3):
        fields = attributes("imported", 7)
        products = [create("product", f"p{night}-{n}", attributes=fields) for n in range(10_000)]
        run_job(meg, products)

    at_last = preview_seconds()
    assert at_last < 10 * at_first + 0.2, f"a preview took {at_first:.3f} s, and then {at_last:.3f} s"
    assert call(meg, "POST", undo)["restore_count"] == 2


if __name__ == "__main__":
    serve(scene)
