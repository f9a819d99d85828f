#!/usr/bin/env python3
"""Starts programs alone and under `run`, and allows only the differences that README.md names."""
import os
import random
import resource
import shutil
import signal
import subprocess

PROGRAM = os.environ["PROGRAM"]
NOT_INHERITED = {signal.SIGCHLD, signal.SIGXFSZ}
IGNORABLE = sorted(signal.valid_signals() - {signal.SIGKILL, signal.SIGSTOP})

# A shell would drop or change each of these.
VARIABLES = {
    b"a.b-c": b"1", b"IFS": b"x", b"OPTIND": b"7", b"PPID": b"1", b"PWD": b"/elsewhere",
    b"_": b"", b"SHLVL": b"9", b"ODD": b"\xff=\n$x", b"\xff": b"", b"LASTWORDS_0": b"X=1",
    b"LONG": b"x" * 100_000, b"PATH": os.environb[b"PATH"],
}


def start(command, ignored, variables=None):
    def prepare():
        for number in IGNORABLE:
            signal.signal(number, signal.SIG_IGN if number in ignored else signal.SIG_DFL)
        os.umask(0o027)
        resource.setrlimit(resource.RLIMIT_NOFILE, (500, 600))

    return subprocess.run(
        command, env=variables, preexec_fn=prepare, input=b"hello", capture_output=True, timeout=60)


def kept(command, ignored, variables=None):
    return start([PROGRAM, "run", "notes", "--", *command], ignored, variables)


def verdict():
    lines = subprocess.check_output([PROGRAM, "report", "notes"], text=True).splitlines()
    return next(line for line in lines if line.startswith("Not counted")).split(": ", 1)[1]


def compare(command, ignored, variables=None, separator=b"\n"):
    alone = start(command, ignored - NOT_INHERITED, variables)
    under = kept(command, ignored, variables)
    seen = [(it.returncode, sorted(it.stdout.split(separator)), it.stderr) for it in (alone, under)]
    assert seen[0] == seen[1], (command, ignored, str(seen)[:2000])


def check_signals():
    draw = random.Random(1)
    choices = [set(), set(IGNORABLE)] + [{number} for number in IGNORABLE]
    for ignored in choices + [set(draw.sample(IGNORABLE, 20)) for _ in range(20)]:
        compare(["grep", "-E", "^(Sig(Ign|Blk)|ShdPnd|Umask)", "/proc/self/status"], ignored)


def check_the_rest(ignored):
    for variables in [VARIABLES, {}]:
        compare([shutil.which("env"), "-0"], ignored, variables, separator=b"\0")

    compare(["cat", "-", "/proc/self/limits", "/proc/self/cmdline"], ignored)
    compare(["printf", "<%s>", "", "--help", "--", "a b", "$0", b"\xff"], ignored)
    assert kept(["sh", "-c", "ls /proc/$$/fd"], ignored).stdout.split() == [b"0", b"1", b"2", b"3"]
    parent = kept(["sh", "-c", "readlink /proc/$PPID/exe"], ignored).stdout
    assert os.path.samefile(parent.strip(), PROGRAM), parent
    assert kept(["sh", "-c", "echo shutdown >&3"], ignored).returncode == 0
    assert verdict() == "orderly shutdown"


def check_failed_starts(ignored):
    for name, contents, mode, code in [
        ("not-executable", b"#!/bin/sh\n", 0o644, 126),
        ("empty", b"", 0o755, 126),
        ("no-first-line", b"echo ran\n", 0o755, 126),
        ("cut-short", b"\x7fELF\2\1\1\0", 0o755, 126),
        ("no-interpreter", b"#!/missing\n", 0o755, 127),
    ]:
        with open(name, "wb") as file:
            file.write(contents)
        os.chmod(name, mode)
        expect_not_started(f"./{name}", ignored, code)

    for program, code in [("./missing", 127), ("missing-everywhere", 127), ("/", 126)]:
        expect_not_started(program, ignored, code)

    # A program that did start may exit with those codes too.
    for code in [126, 127]:
        assert kept(["sh", "-c", f"exit {code}"], ignored).returncode == code
        assert verdict() == f"exited with {code}"


def expect_not_started(program, ignored, code):
    done = kept([program], ignored)
    assert (done.returncode, done.stdout) == (code, b""), done
    assert done.stderr.count(b"\n") == 1 and b"can't be started" in done.stderr, done
    assert verdict() == "couldn't be started", program
    assert b"unrecognized" not in subprocess.check_output([PROGRAM, "report", "notes"])


subprocess.run([PROGRAM, "init", "notes"], check=True, stdout=subprocess.DEVNULL)
for pipe in [set(), {signal.SIGPIPE}]:
    check_the_rest(pipe)
    check_failed_starts(pipe)

check_signals()
