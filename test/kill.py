#!/usr/bin/env python3
"""Kills the built program in mid-run, and checks that what it reported as logged is kept."""
import os
import re
import subprocess

program = os.environ["PROGRAM"]


def weave(*arguments, script=""):
    done = subprocess.run([program, *arguments], input=script, capture_output=True, text=True)
    assert done.returncode == 0, done.stderr
    return done.stdout


weave("init", "db")
weave("run", "db", script="1 submit 0 ada\n1 start 0\n")

# Each charge adds one second, so the job's time counts the changes that were applied.
charges = 20_000
with open("script", "w") as script:
    for step in range(charges):
        script.write(f"{step % 3 + 1} charge 0 1\n")
        if step % 50 == 49:
            script.write("checkpoint\n")

seconds = 0
for lines_before_kill in range(2, 400, 17):
    run = subprocess.Popen([program, "run", "db", "script"], stdout=subprocess.PIPE, text=True)
    printed = "".join(run.stdout.readline() for _ in range(lines_before_kill))
    run.kill()
    printed += run.stdout.read()
    assert run.wait() == -9

    # The page has left the node of every charge but the last, so those are logged.
    last_printed = int(re.findall(r"running (\d+)s", printed)[-1])
    job, version = re.fullmatch(
        r"node 1: job 0 ada running (\d+)s \(page 0 v(\d+), .*\n",
        weave("run", "db", script="1 show 0\n").splitlines(keepends=True)[-1],
    ).groups()
    assert last_printed - 1 <= int(job) <= seconds + charges, (last_printed, job)
    assert int(version) == int(job) + 2, (version, job)
    seconds = int(job)
