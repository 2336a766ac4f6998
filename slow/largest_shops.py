#!/usr/bin/env python3
"""Undoes jobs whose new products have since grown by millions of fields, and the largest imports of
a shop with one brand. It takes about ten minutes, and wipes the database that it's given.

    stet build && DATA=$(mktemp -d) PROGRAM=tmp/main PORT=8090 kit/bin/with-database slow/largest_shops.py
"""

import sys
from pathlib import Path

sys.path.append(str(Path(__file__).parent.parent / "test"))

import one_brand  # This plays its whole scene again, in a larger shop.
from harness import (
    call,
    create,
    delete,
    empty_database,
    hire,
    run_job,
    serve,
    timed,
    update_products,
)


def grown(products, later_jobs, width, value):
    ann, meg = hire("ann", "editor"), hire("meg", "manager")
    run_job(ann, [create("brand", "acme"), create("product", "boot", brand="acme")])
    keys = [f"p{n}" for n in range(products)]
    new = [create("product", key, price_cents=100) for key in keys]
    _, job = run_job(ann, new + [delete("brand", "acme")])
    for batch in range(later_jobs):
        added = {f"a{batch}-{n}": value for n in range(width)}
        _, last = run_job(ann, [update_products({"keys": keys}, attributes=added)])

    for name, method in [("preview", "GET"), ("undo", "POST")]:
        report = timed(name, meg, method, f"/jobs/{job}/undo?limit=10000")
        assert (report["restore_count"], report["conflict_count"]) == (3, 3 * products)
        blamed = {(each["reason"], each["later_edit"]["id"]) for each in report["conflicts"]}
        assert blamed == {("record_in_use", last)}

    assert call(meg, "GET", "/catalog/brand/acme")["name"] == "acme"
    assert call(meg, "GET", "/catalog/product/boot")["brand"] == "acme"


if __name__ == "__main__":
    serve(lambda: grown(60_000, later_jobs=40, width=3, value="some ordinary value"))
    empty_database()
    serve(lambda: grown(50_000, later_jobs=11, width=4, value="x" * 1000))
    empty_database()
    serve(lambda: one_brand.scene(products=60_000))
