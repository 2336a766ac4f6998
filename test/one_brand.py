#!/usr/bin/env python3
"""Undoes four imports in a shop with one brand. The last comes after fresh statistics, which say
that every link is to that brand, and it has to take about as long as the others."""

from harness import create, hire, psql, run_job, seconds_for, serve


def scene(products=30_000):
    meg = hire("meg", "manager")
    run_job(meg, [create("brand", "acme"), create("product", "p")])
    jobs = []
    for batch in range(4):
        steps = [create("product", f"p{batch}-{n}", brand="acme") for n in range(products)]
        jobs.append(run_job(meg, steps)[1])

    def seconds_to(name, method, job):
        seconds, report = seconds_for(meg, method, f"/jobs/{job}/undo")
        print(f"{name}: {seconds:.1f} s", flush=True)
        assert report["restore_count"] == 3 * products
        return seconds

    usual = max(seconds_to("undo", "POST", job) for job in reversed(jobs[1:]))
    psql("vacuum analyze")
    for name, method in [("last preview", "GET"), ("last undo", "POST")]:
        assert seconds_to(name, method, jobs[0]) < 3 * usual + 2, f"the {name} was slow"


if __name__ == "__main__":
    serve(scene)
