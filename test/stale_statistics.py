#!/usr/bin/env python3
"""Lists products just after a first import, while Postgres believes that there are no products and
no links. A filter that's a join then takes quadratic time."""

from harness import create, freeze_statistics, hire, run_job, serve, timed

BRANDS = 40
PRODUCTS = 20_000


def product(n):
    links = {"brand": f"b{n % BRANDS}", "add_categories": ["shoes"]}
    values = {f"a{each}": "x" for each in range(5)}
    return create("product", f"p{n}", price_cents=100, attributes=values, **links)


def scene():
    ann = hire("ann", "editor")
    groups = [create("brand", f"b{n}") for n in range(BRANDS)] + [create("category", "shoes")]
    run_job(ann, groups)

    freeze_statistics()
    run_job(ann, [product(n) for n in range(PRODUCTS)])

    everything = sorted(f"p{n}" for n in range(PRODUCTS))
    first_brand = sorted(f"p{n}" for n in range(0, PRODUCTS, BRANDS))
    for query, keys in [
        ("?brand=b0", first_brand),
        ("?brand=b0&category=shoes", first_brand),
        ("?category=shoes", everything[:500]),
        ("", everything[:500]),
    ]:
        page = timed(f"list{query}", ann, "GET", f"/catalog/product{query}", within=2)
        assert [record["key"] for record in page["items"]] == keys


if __name__ == "__main__":
    serve(scene)
