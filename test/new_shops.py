#!/usr/bin/env python3
"""Undoes one new shop's first import, and deletes another's, while Postgres's statistics are still
those of a few wide products."""

from harness import create, delete, empty_database, freeze_statistics, hire, run_job, serve, timed

KEYS = [f"p{n}" for n in range(30_000)]


def import_after(meg, samples, width, **fields):
    """Returns the import's id, and a limit in seconds that goes by how long it took."""
    wide = {f"a{n}": "x" for n in range(width)}
    run_job(meg, [create("product", f"s{n}", attributes=wide, **fields) for n in range(samples)])
    freeze_statistics()
    usual, job = run_job(meg, [create("product", key, price_cents=100) for key in KEYS])
    return job, 5 * usual + 2


def undo_import():
    meg = hire("meg", "manager")
    job, limit = import_after(meg, samples=5, width=10, price_cents=100)
    for name, method in [("preview", "GET"), ("undo", "POST")]:
        report = timed(name, meg, method, f"/jobs/{job}/undo", within=limit)
        assert report["restore_count"] == 90_000


def delete_import():
    meg = hire("meg", "manager")
    _, limit = import_after(meg, samples=1, width=300)
    job = {"operations": [delete("product", key) for key in KEYS]}
    assert timed("delete", meg, "POST", "/jobs", job, 201, within=limit)["writes"] == 90_000


if __name__ == "__main__":
    serve(undo_import)
    empty_database()
    serve(delete_import)
