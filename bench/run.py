"""Plans each site with each build, audits each plan, and checks that the builds agree.

Usage: python3 bench/run.py FOLDER TIME_LIMIT PROGRAM...

Times are added up over the sites that every build answers, so that they're for the same work.
"""
import statistics
import subprocess
import sys
import time
from pathlib import Path

OUT_OF_TIME = 3


def plan_and_audit(program, site, limit):
    """Returns all that the plan printed and the seconds taken, or None if time ran out."""
    start = time.perf_counter()
    plan = subprocess.run([program, "plan", site, "--time", limit], capture_output=True)
    if plan.returncode == OUT_OF_TIME:
        return None
    assert plan.returncode in (0, 1), plan
    if plan.returncode == 0:
        audit = [program, "audit", site, "-"]
        subprocess.run(audit, input=plan.stdout, capture_output=True, check=True)
    return (plan.returncode, plan.stdout, plan.stderr), time.perf_counter() - start


def main(folder, limit, *programs):
    for shape in ("station", "band", "always", "spaced"):
        rows = []
        for site in sorted(Path(folder).glob(f"{shape}-*.txt")):
            row = [plan_and_audit(program, site, limit) for program in programs]
            assert len({run[0] for run in row if run}) <= 1, f"the builds disagree on {site}"
            rows.append(row)

        for i, program in enumerate(programs):
            times = [row[i][1] for row in rows if all(row)] or [0]
            answered = sum(row[i] is not None for row in rows)
            print(f"{shape:8}{program}: answered {answered} of {len(rows)}, {sum(times):.3f} s "
                  f"for {len(times)}, median {1000 * statistics.median(times):.1f} ms", flush=True)


main(*sys.argv[1:])
