#!/usr/bin/env python3
"""Runs jobs that put all of their fields on one record, as an import with its rows and columns mixed
up would. Each has to take about as long as a job of the same size that's spread over many records."""

import time

from largest_job import call, create, hire, serve

WIDTH = 40_000


def seconds_for(*arguments):
    start = time.monotonic()
    reply = call(*arguments)
    return time.monotonic() - start, reply


def scene():
    meg = hire("meg", "manager")
    products = [create("product", f"p{n}") for n in range(WIDTH // 2)]
    usual, _ = seconds_for(meg, "POST", "/jobs", {"operations": products}, 201)

    def promptly(name, *arguments):
        seconds, reply = seconds_for(meg, "POST", *arguments)
        print(f"{name}: {seconds:.1f} s", flush=True)
        assert seconds < 10 * usual + 2, f"{name} was slow. A usual job took {usual:.1f} s"
        return reply

    wide = create("brand", "wide", attributes={f"a{n}": "x" for n in range(WIDTH)})
    job = promptly("job", "/jobs", {"operations": [wide]}, 201)
    assert promptly("undo", f"/jobs/{job['edit_id']}/undo")["restore_count"] == WIDTH + 2
    call(meg, "GET", "/catalog/brand/wide", status=404)

    select = {"op": "update_products", "select": {"brand": "wide"}, "fields": {"price_cents": 1}}
    job = promptly("selections", "/jobs", {"operations": [wide] + [select] * WIDTH}, 201)
    assert job["writes"] == WIDTH + 2


if __name__ == "__main__":
    serve(scene)
