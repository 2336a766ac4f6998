#!/usr/bin/env python3
"""Lists products just after a first import, while Postgres believes that there are no products and
no links. A filter that's a join then takes quadratic time."""

import os
import subprocess

from largest_job import call, create, hire, serve
from widest_record import seconds_for

BRANDS = 40
PRODUCTS = 20_000


def psql(statement):
    subprocess.run(["psql", "-Xq", "-c", statement, os.environ["DATABASE_URL"]], check=True)


def product(n):
    links = {"brand": f"b{n % BRANDS}", "add_categories": ["shoes"]}
    attributes = {f"a{each}": "x" for each in range(5)}
    return create("product", f"p{n}", price_cents=100, attributes=attributes, **links)


def scene():
    ann = hire("ann", "editor")
    groups = [create("brand", f"b{n}") for n in range(BRANDS)] + [create("category", "shoes")]
    call(ann, "POST", "/jobs", {"operations": groups}, 201)

    # Autovacuum could refresh the statistics before the lists are read, and hide a slow one.
    psql("alter table cell set (autovacuum_enabled = false)")
    psql("analyze")
    call(ann, "POST", "/jobs", {"operations": [product(n) for n in range(PRODUCTS)]}, 201)

    everything = sorted(f"p{n}" for n in range(PRODUCTS))
    first_brand = sorted(f"p{n}" for n in range(0, PRODUCTS, BRANDS))
    for query, keys in [
        ("?brand=b0", first_brand),
        ("?brand=b0&category=shoes", first_brand),
        ("?category=shoes", everything[:500]),
        ("", everything[:500]),
    ]:
        seconds, page = seconds_for(ann, "GET", f"/catalog/product{query}")
        print(f"/catalog/product{query}: {seconds:.2f} s", flush=True)
        assert [record["key"] for record in page["items"]] == keys
        assert seconds < 2, f"/catalog/product{query} took {seconds:.1f} s"


if __name__ == "__main__":
    serve(scene)
