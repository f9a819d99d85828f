#!/usr/bin/env python3
"""Kills real keepers at random moments, and fills the largest note file."""
import json
import os
import random
import subprocess
import time

PROGRAM = os.environ["PROGRAM"]


def lastwords(*arguments, lines=""):
    done = subprocess.run([PROGRAM, *arguments], input=lines, text=True, capture_output=True)
    assert done.returncode == 0, (arguments, done.stderr)
    return done.stdout


def report(file):
    exported = json.loads(lastwords("report", "--json", file))
    grouped = sum(group["count"] for group in exported["groups"])
    assert exported["runs"] == grouped + sum(exported["ungrouped"].values()), exported
    return exported


def kill_starts():
    lastwords("init", "killed")
    began = time.monotonic()
    lastwords("record", "killed")
    start_time = time.monotonic() - began

    rounds, kills = 30, 4
    for _ in range(rounds):
        lastwords("record", "killed", lines="begin sync\n")
        for _ in range(kills):
            with subprocess.Popen([PROGRAM, "record", "killed"], stdin=subprocess.PIPE) as keeper:
                time.sleep(random.uniform(0, start_time))
                keeper.kill()

    lastwords("record", "killed")
    exported = report("killed")
    counts = [group["count"] for group in exported["groups"] if group.get("activity") == "sync"]
    assert counts == [rounds], counts
    assert 1 + rounds <= exported["runs"] <= 1 + rounds * (1 + kills), exported["runs"]
    assert set(exported["causes"]) == {"unknown"}, exported["causes"]


def fill_largest_file(runs):
    lastwords("init", "largest", "--slots", "256", "--examples", "256")
    size = os.path.getsize("largest")
    chatter = f"begin {'x' * 48}\nend {'x' * 48}\n" * 130
    for run in range(runs):
        lastwords("record", "largest", lines=f"begin {run:048}\n{chatter}")

    lastwords("record", "largest")
    exported = report("largest")
    assert exported["runs"] == runs
    assert len(exported["groups"]) == min(runs, 250)  # Six places are held for other causes.
    assert all(len(group["first"]["notes"]) == 256 for group in exported["groups"])
    assert os.path.getsize("largest") == size


kill_starts()
fill_largest_file(260)
