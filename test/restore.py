#!/usr/bin/env python3
"""Restores on a real disk: at a large size, after kills, and with odd files in the archive's place."""
import os
import re
import subprocess

program = os.environ["PROGRAM"]
in_service = "restore: every page is in service"
quiet = {"stdout": subprocess.DEVNULL, "stderr": subprocess.DEVNULL}


def weave(*arguments, script=""):
    done = subprocess.run([program, *arguments], input=script, capture_output=True, text=True)
    assert done.returncode == 0, done.stderr
    return done.stdout.splitlines()


def damage(folder, pages):
    with open(f"{folder}/pages", "r+b") as file:
        for page in pages:
            file.seek((page + 1) * 4096 + 100)
            file.write(b"damage")


def restore_a_large_store():
    """The backup, the archive and the logs each have one change to each of 300,000 jobs."""
    nodes, pages = 255, 3000
    jobs = range(pages * 100)

    def steps(turn, action):
        return [f"{(job // 100 + turn) % nodes + 1} {action.format(job)}" for job in jobs]

    weave("init", "large", "--nodes", str(nodes), "--pages", str(pages))
    weave("run", "large", script="\n".join(steps(0, "submit {0} u{0}")))
    assert weave("backup", "large", "monday") == ["backup: saved 3,000 pages and 300,000 jobs"]
    everyone = [str(node) for node in range(1, nodes + 1)]
    script = steps(1, "start {0}") + ["checkpoint"] + steps(2, "charge {0} {0}")
    script += [f"{node} sync" for node in everyone] + ["crash " + " ".join(everyone)]
    weave("run", "large", script="\n".join(script))

    def line(page):
        logs = " ".join(map(str, sorted((page + turn) % nodes + 1 for turn in [1, 2])))
        return f"restore: page {page} rebuilt to v300, from v100 in the backup and logs {logs}"

    expected = [f"job {job} u{job} running {job}s" for job in jobs]
    damage("large", range(0, pages, 2))
    assert weave("restore", "large", "monday") == [*map(line, range(0, pages, 2)), in_service]
    assert weave("list", "large") == expected
    os.remove("large/pages")
    assert weave("restore", "large", "monday") == [*map(line, range(pages)), in_service]
    assert weave("list", "large") == expected

    weave("restore", "spare", "monday")
    assert weave("list", "spare") == [f"job {job} u{job} queued 0s" for job in jobs]
    weave("backup", "large", "tuesday")
    assert os.path.getsize("large/changes.archive") < 100


def restore_after_kills():
    """Each charge adds one second, so the job's time counts the changes that were applied."""
    weave("init", "killed", "--pages", "1")
    weave("run", "killed", script="1 submit 0 ada\n1 start 0\n")
    weave("backup", "killed", "before-kills")
    with open("script", "w") as script:
        for step in range(20_000):
            script.write(f"{step % 3 + 1} charge 0 1\n" + "checkpoint\n" * (step % 5 == 4))

    for lines_before_kill in range(2, 100, 7):
        command = [program, "run", "killed", "script"]
        run = subprocess.Popen(command, stdout=subprocess.PIPE, text=True)
        printed = "".join(run.stdout.readline() for _ in range(lines_before_kill))
        run.kill()
        printed += run.stdout.read()
        assert run.wait() == -9

        os.remove("killed/pages")
        rebuilt, _ = weave("restore", "killed", "before-kills")
        seconds = int(re.search(r"rebuilt to v(\d+)", rebuilt)[1]) - 2
        assert weave("list", "killed") == [f"job 0 ada running {seconds}s"]

        # The page has left the node of every charge but the last, so those are logged.
        assert seconds >= int(re.findall(r"running (\d+)s", printed)[-1]) - 1


def back_up_in_a_large_run():
    """Only the nodes have the 300,000 jobs, and most of those aren't logged, when the step comes."""
    nodes, pages = 255, 3000
    jobs = range(pages * 100)
    everyone = [str(node) for node in range(1, nodes + 1)]
    script = [f"{job // 100 % nodes + 1} submit {job} u{job}" for job in jobs] + ["backup noon"]
    script += [f"{job // 100 % nodes + 1} start {job}" for job in jobs]
    script += [f"{node} sync" for node in everyone] + ["crash " + " ".join(everyone)]

    os.mkdir("safe")
    weave("init", "busy", "--nodes", str(nodes), "--pages", str(pages))
    printed = weave("run", "busy", "--backups", "safe", script="\n".join(script))
    assert printed[len(jobs)] == "backup: saved 3,000 pages and 300,000 jobs"
    assert sum("read from the page file" in line for line in printed) == pages

    os.remove("busy/pages")
    assert weave("restore", "busy", "safe/noon")[:-1] == [
        f"restore: page {page} rebuilt to v200, from v100 in the backup and log {page % nodes + 1}"
        for page in range(pages)
    ]
    assert weave("list", "busy") == [f"job {job} u{job} running 0s" for job in jobs]
    weave("restore", "at-noon", "safe/noon")
    assert weave("list", "at-noon") == [f"job {job} u{job} queued 0s" for job in jobs]


def keep_backups_in_their_folder():
    """The folder may be a link, but no link in it is followed."""
    os.mkdir("shelf")
    os.symlink("shelf", "linked")
    os.symlink("../outside", "shelf/noon")
    weave("init", "small", "--pages", "1")
    assert weave("run", "small", "--backups", "linked", script="backup noon\nbackup night\n") == [
        "refused: the name noon is taken",
        "backup: saved 1 page and 0 jobs",
    ]
    assert sorted(os.listdir("shelf")) == ["night", "noon"] and not os.path.exists("outside")


def race_for_one_file():
    """Exactly one of two stores gets the name, and the other keeps its earlier backup."""
    os.mkdir("race")
    stores = ["racer-a", "racer-b"]
    for store in stores:
        weave("init", store)
        weave("backup", store, f"race/{store}")

    latest = {store: f"race/{store}" for store in stores}
    for turn in range(30):
        file = f"race/noon-{turn}"
        runs = [subprocess.Popen([program, "backup", store, file], **quiet) for store in stores]
        codes = [run.wait() for run in runs]
        assert sorted(codes) == [0, 2], codes
        latest[stores[codes.index(0)]] = file
        for store in stores:
            assert weave("restore", store, latest[store]) == [in_service]

    assert len(os.listdir("race")) == 32
    assert os.stat(file).st_mode == os.stat("racer-a/pages").st_mode


def replace_odd_archives():
    """Neither a link nor a pipe stops a run or a backup, and nothing is written through them."""
    with open("notes", "w") as notes:
        notes.write("notes")

    for kind, make in enumerate([lambda path: os.symlink("../notes", path), os.mkfifo]):
        folder = f"odd-{kind}"
        weave("init", folder, "--pages", "1")
        weave("backup", folder, f"{folder}/first")
        weave("run", folder, script="1 submit 0 ada\n")
        for command in [("run", folder), ("backup", folder, f"{folder}/second")]:
            for path in [f"{folder}/changes.archive", f"{folder}/header.archive"]:
                os.remove(path)
                make(path)
            weave(*command, script="1 start 0\n")

        weave("run", folder, script="1 charge 0 5\n")
        os.remove(f"{folder}/pages")
        weave("restore", folder, f"{folder}/second")
        assert weave("list", folder) == ["job 0 ada running 5s"]

    assert open("notes").read() == "notes"


restore_a_large_store()
restore_after_kills()
back_up_in_a_large_run()
keep_backups_in_their_folder()
race_for_one_file()
replace_odd_archives()
