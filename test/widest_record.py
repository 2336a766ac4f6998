#!/usr/bin/env python3
"""Runs jobs that put all of their fields on one record, as an import with its rows and columns mixed
up would. Each has to take about as long as a job of the same size that's spread over many records."""

from harness import call, create, hire, run_job, serve, timed, update_products

WIDTH = 40_000


def scene():
    meg = hire("meg", "manager")
    products = [create("product", f"p{n}") for n in range(WIDTH // 2)]
    usual, _ = run_job(meg, products)
    limit = 10 * usual + 2

    wide = create("brand", "wide", attributes={f"a{n}": "x" for n in range(WIDTH)})
    job = timed("job", meg, "POST", "/jobs", {"operations": [wide]}, 201, within=limit)
    report = timed("undo", meg, "POST", f"/jobs/{job['edit_id']}/undo", within=limit)
    assert report["restore_count"] == WIDTH + 2
    call(meg, "GET", "/catalog/brand/wide", status=404)

    steps = [wide] + [update_products({"brand": "wide"}, price_cents=1)] * WIDTH
    job = timed("selections", meg, "POST", "/jobs", {"operations": steps}, 201, within=limit)
    assert job["writes"] == WIDTH + 2


if __name__ == "__main__":
    serve(scene)
