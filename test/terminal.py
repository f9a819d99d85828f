#!/usr/bin/env python3
"""Runs programs under `run` at a real terminal."""
import os
import pty
import select
import signal
import subprocess
import sys
import time

PROGRAM = os.environ["PROGRAM"]
CTRL_C = b"\x03"

SAVER = """
import sys, time
try:
    print("up", flush=True)
    print("read", sys.stdin.readline().strip(), flush=True)
    time.sleep(60)
except KeyboardInterrupt:
    time.sleep(0.5)
    print("saved", flush=True)
"""


class Terminal:
    def __init__(self, *command):
        self.pid, self.master = pty.fork()
        if self.pid == 0:
            for number in [signal.SIGINT, signal.SIGQUIT, signal.SIGPIPE]:
                signal.signal(number, signal.SIG_DFL)
            os.execvp(command[0], command)
        self.seen = b""

    def wait_for(self, text):
        while text not in self.seen:
            assert select.select([self.master], [], [], 30)[0], (text, self.seen)
            try:
                self.seen += os.read(self.master, 1000)
            except OSError:
                raise AssertionError((text, self.seen)) from None

    def type(self, keys):
        os.write(self.master, keys)

    def exit_code(self):
        code = os.waitstatus_to_exitcode(os.waitpid(self.pid, 0)[1])
        os.close(self.master)
        return code


def latest_run():
    report = subprocess.check_output([PROGRAM, "report", "notes"], text=True)
    return report.split("Not counted until the next start: ")[1]


def check_saving():
    terminal = Terminal(PROGRAM, "run", "notes", sys.executable, "-c", SAVER)
    terminal.wait_for(b"up")
    terminal.type(b"hello\n")
    terminal.wait_for(b"read hello")
    time.sleep(0.2)
    terminal.type(CTRL_C)
    terminal.wait_for(b"saved")
    assert terminal.exit_code() == 0
    assert latest_run().startswith("orderly") and latest_run().count("stop by SIGINT") == 1


subprocess.run([PROGRAM, "init", "notes"], check=True, stdout=subprocess.DEVNULL)
for _ in range(3):
    check_saving()
