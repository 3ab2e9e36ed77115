#!/usr/bin/env python3
"""Recovers 900,000 changes to 300,000 jobs, from the logs of the most nodes that a store allows."""
import os
import subprocess

program = os.environ["PROGRAM"]
nodes, pages = 255, 3000
jobs = range(pages * 100)


def weave(*arguments, script=""):
    done = subprocess.run([program, *arguments], input=script, capture_output=True, text=True)
    assert done.returncode == 0, done.stderr
    return done.stdout.splitlines()


# Each page passes through three nodes. Half of the nodes die, and later the rest.
steps = []
for turn, action in enumerate(["submit {0} u{0}", "start {0}", "charge {0} {0}"]):
    steps += [f"{(job // 100 + turn) % nodes + 1} {action.format(job)}" for job in jobs]
steps += [f"{node} sync" for node in range(1, nodes + 1)]
steps.append("crash " + " ".join(map(str, range(2, nodes + 1, 2))))
steps.append("1 recover")
steps.append("crash " + " ".join(map(str, range(1, nodes + 1, 2))))

weave("init", "db", "--nodes", str(nodes), "--pages", str(pages))
printed = weave("run", "db", script="\n".join(steps))
last_writer_died = sum(((page + 2) % nodes + 1) % 2 == 0 for page in range(pages))
assert sum(" rebuilt to v300, from v200 on node " in line for line in printed) == last_writer_died

assert len(weave("recover", "db")) == pages
assert weave("list", "db") == [f"job {job} u{job} running {job}s" for job in jobs]
