#!/usr/bin/env python3
"""Undoes one new shop's first import, and deletes another's, while Postgres's statistics are still
those of a few wide products."""

from largest_job import call, create, hire, serve
from stale_statistics import psql
from widest_record import seconds_for

KEYS = [f"p{n}" for n in range(30_000)]


def import_after(meg, samples, width, **fields):
    """Returns the import's id, and a function that holds a request to about as long as that took."""
    attributes = {f"a{n}": "x" for n in range(width)}
    first = [create("product", f"s{n}", attributes=attributes, **fields) for n in range(samples)]
    call(meg, "POST", "/jobs", {"operations": first}, 201)

    # Autovacuum could refresh the statistics in time, and hide a slow request.
    psql("alter table cell set (autovacuum_enabled = false)")
    psql("analyze")
    products = [create("product", key, price_cents=100) for key in KEYS]
    usual, job = seconds_for(meg, "POST", "/jobs", {"operations": products}, 201)

    def promptly(name, *arguments):
        seconds, reply = seconds_for(meg, *arguments)
        print(f"{name}: {seconds:.1f} s", flush=True)
        assert seconds < 5 * usual + 2, f"{name} was slow. The import took {usual:.1f} s"
        return reply

    return job["edit_id"], promptly


def undo_import():
    job, promptly = import_after(hire("meg", "manager"), samples=5, width=10, price_cents=100)
    for name, method in [("preview", "GET"), ("undo", "POST")]:
        assert promptly(name, method, f"/jobs/{job}/undo")["restore_count"] == 90_000


def delete_import():
    _, promptly = import_after(hire("meg", "manager"), samples=1, width=300)
    deletions = [{"op": "delete", "kind": "product", "key": key} for key in KEYS]
    assert promptly("delete", "POST", "/jobs", {"operations": deletions}, 201)["writes"] == 90_000


def empty_database():
    psql("set client_min_messages = warning; drop schema public cascade; create schema public")


if __name__ == "__main__":
    serve(undo_import)
    empty_database()
    serve(delete_import)
