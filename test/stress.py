#!/usr/bin/env python3
"""Kills real keepers and retires at random moments, overlaps them, and fills the largest file."""
import concurrent.futures
import json
import os
import random
import subprocess
import time

PROGRAM = os.environ["PROGRAM"]


def lastwords(*arguments, lines=""):
    done = subprocess.run([PROGRAM, *arguments], input=lines, text=True, capture_output=True)
    assert done.returncode == 0, (arguments, done.stderr)
    return done.stdout


def report(file):
    exported = json.loads(lastwords("report", "--json", file))
    grouped = sum(group["count"] for group in exported["groups"])
    retired = sum(exported.get("retired", {}).values())
    assert exported["runs"] == grouped + sum(exported["ungrouped"].values()) + retired, exported
    return exported


def kill_starts():
    lastwords("init", "killed")
    began = time.monotonic()
    lastwords("record", "killed")
    start_time = time.monotonic() - began

    rounds, kills = 30, 4
    for _ in range(rounds):
        lastwords("record", "killed", lines="begin sync\n")
        for _ in range(kills):
            with subprocess.Popen([PROGRAM, "record", "killed"], stdin=subprocess.PIPE) as keeper:
                time.sleep(random.uniform(0, start_time))
                keeper.kill()

    lastwords("record", "killed")
    exported = report("killed")
    counts = [group["count"] for group in exported["groups"] if group.get("activity") == "sync"]
    assert counts == [rounds], counts
    assert 1 + rounds <= exported["runs"] <= 1 + rounds * (1 + kills), exported["runs"]
    assert set(exported["causes"]) == {"unknown"}, exported["causes"]


def overlap_retires(runs):
    lastwords("init", "shared")

    def start_runs():
        for run in range(runs + 1):
            lastwords("record", "shared", "--firmware", f"1.{run % 2}", lines=f"begin job{run % 3}\n")

    def retire_exported(starts):
        while not starts.done():
            through = report("shared")["runs"]
            command = [PROGRAM, "retire", "shared", str(through)]
            with subprocess.Popen(command, stdout=subprocess.DEVNULL) as doomed:
                time.sleep(random.uniform(0, 0.005))
                doomed.kill()

            lastwords("retire", "shared", str(through))
            assert all(group["last_run"] > through for group in report("shared")["groups"])

    with concurrent.futures.ThreadPoolExecutor() as pool:
        starts = pool.submit(start_runs)
        for job in [pool.submit(retire_exported, starts) for _ in range(3)] + [starts]:
            job.result()

    lastwords("retire", "shared", str(runs))
    exported = report("shared")
    assert exported["runs"] == runs and exported["retired"] == {"unknown": runs}, exported
    assert [each["causes"] for each in exported["firmware"]] == [{"unknown": runs // 2}] * 2, exported


def fill_largest_file(runs):
    lastwords("init", "largest", "--slots", "256", "--examples", "256")
    size = os.path.getsize("largest")
    chatter = f"begin {'x' * 48}\nend {'x' * 48}\n" * 130
    for run in range(runs):
        version = f"{run // 50:032}"
        lastwords("record", "largest", "--firmware", version, lines=f"begin {run:048}\n{chatter}")

    lastwords("record", "largest")
    exported = report("largest")
    assert exported["runs"] == runs
    assert len(exported["groups"]) == min(runs, 250)  # Six places are held for other causes.
    assert all(len(group["first"]["notes"]) == 256 for group in exported["groups"])
    assert [each["last_run"] for each in exported["firmware"]] == [150, 200, 250, 260]

    assert lastwords("retire", "largest", "200") == "retired 200 groups\n"
    assert report("largest")["groups"] == exported["groups"][200:]

    with open("largest", "r+b", buffering=0) as file:
        header = file.read(4096)
        os.pwrite(file.fileno(), bytes(4096), 0)
        assert report("largest")["groups"] == exported["groups"][200:]
        lastwords("record", "largest")
        assert os.pread(file.fileno(), 4096, 0) == header

    assert os.path.getsize("largest") == size


kill_starts()
overlap_retires(200)
fill_largest_file(260)
