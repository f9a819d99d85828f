#!/usr/bin/env python3
"""Runs programs under `run` at a real terminal."""
import fcntl
import itertools
import os
import pty
import select
import signal
import subprocess
import struct
import sys
import time

PROGRAM = os.environ["PROGRAM"]
CTRL_C = b"\x03"
KEYS = {signal.SIGINT: CTRL_C, signal.SIGQUIT: b"\x1c"}

SAVER = """
import sys, time
try:
    print("up", flush=True)
    print("read", sys.stdin.readline().strip(), flush=True)
    time.sleep(60)
except KeyboardInterrupt:
    time.sleep(0.5)
    print("saved", flush=True)
"""

# Lists the signals that come, until there has been none for half a second. It takes each at once,
# so that a second isn't merged with the first.
COUNTER = """
import os, signal, sys
asked = {signal.SIGINT, signal.SIGQUIT, signal.SIGTERM}
signal.pthread_sigmask(signal.SIG_BLOCK, asked)
exec(sys.argv[1])
print("up", flush=True)
got = [signal.sigwait(asked)]
while info := signal.sigtimedwait(asked, 0.5):
    got.append(info.si_signo)
print("got", *map(int, got), "only", flush=True)
"""

# A line of sh that starts the keeper, and what the program does first.
SETTINGS = [
    ('exec "$@"', ""),
    ('exec "$@" < /dev/null 2> /dev/null', ""),
    ('trap "" PIPE; exec "$@"', ""),
    ('exec "$@"', "os.setpgid(0, 0)"),
    ('exec "$@"', "os.setsid()"),
]


class Terminal:
    def __init__(self, *command):
        self.pid, self.master = pty.fork()
        if self.pid == 0:
            for number in [signal.SIGINT, signal.SIGQUIT, signal.SIGPIPE]:
                signal.signal(number, signal.SIG_DFL)
            os.execvp(command[0], command)
        self.seen = b""

    def wait_for(self, text):
        while text not in self.seen:
            assert select.select([self.master], [], [], 30)[0], (text, self.seen)
            try:
                self.seen += os.read(self.master, 1000)
            except OSError:
                raise AssertionError((text, self.seen)) from None

    def type(self, keys):
        os.write(self.master, keys)

    def exit_code(self):
        code = os.waitstatus_to_exitcode(os.waitpid(self.pid, 0)[1])
        os.close(self.master)
        return code


def latest_run():
    report = subprocess.check_output([PROGRAM, "report", "notes"], text=True)
    return report.split("Not counted until the next start: ")[1]


def check_saving():
    terminal = Terminal(PROGRAM, "run", "notes", sys.executable, "-c", SAVER)
    terminal.wait_for(b"up")
    terminal.type(b"hello\n")
    terminal.wait_for(b"read hello")
    time.sleep(0.2)
    terminal.type(CTRL_C)
    terminal.wait_for(b"saved")
    assert terminal.exit_code() == 0
    assert latest_run().startswith("orderly") and latest_run().count("stop by SIGINT") == 1


def start_counter(line, first_step):
    command = [PROGRAM, "run", "notes", sys.executable, "-c", COUNTER, first_step]
    terminal = Terminal("sh", "-c", line, "sh", *command)
    terminal.wait_for(b"up")
    return terminal


def expect_once(terminal, number, *context):
    terminal.wait_for(b"only")
    assert f"got {int(number)} only".encode() in terminal.seen, (context, terminal.seen)
    assert terminal.exit_code() == 0
    is_request = number != signal.SIGQUIT
    assert latest_run().startswith("orderly" if is_request else "exited with 0"), context
    assert latest_run().count("asked to stop") == is_request, context


def check_keys():
    for (line, first_step), (number, key) in itertools.product(SETTINGS, KEYS.items()):
        terminal = start_counter(line, first_step)

        # The keeper is held up, so that any copy comes well after the terminal's own.
        os.kill(terminal.pid, signal.SIGSTOP)
        terminal.type(key)
        time.sleep(0.1)
        os.kill(terminal.pid, signal.SIGCONT)
        expect_once(terminal, number, line, first_step)


def check_signals_to_the_keeper():
    terminal = start_counter('exec "$@"', "")
    os.kill(terminal.pid, signal.SIGTERM)
    expect_once(terminal, signal.SIGTERM)

    # After setsid, the keeper still writes to the terminal, but doesn't get its keys.
    for number in [signal.SIGTERM, *KEYS]:
        terminal = start_counter('exec setsid -w "$@"', 'print("keeper", os.getppid())')
        os.kill(int(terminal.seen.split()[1]), number)
        expect_once(terminal, number, "setsid")


def check_key_before_the_program():
    with open("notes", "r+b") as notes:
        turn = struct.pack("hhqqi", fcntl.F_WRLCK, os.SEEK_SET, 1 << 60, 1, 0)
        fcntl.fcntl(notes, fcntl.F_SETLK, turn)
        terminal = Terminal(PROGRAM, "run", "notes", "sleep", "20")

        # The keeper locks byte 0, and then waits for its turn.
        query = struct.pack("hhqqi", fcntl.F_WRLCK, os.SEEK_SET, 0, 1, 0)
        while struct.unpack("hhqqi", fcntl.fcntl(notes, fcntl.F_GETLK, query))[0] == fcntl.F_UNLCK:
            time.sleep(0.01)
        terminal.type(CTRL_C)
        terminal.wait_for(b"^C")
        time.sleep(0.1)

    assert terminal.exit_code() == 130 and latest_run().startswith("orderly")


subprocess.run([PROGRAM, "init", "notes"], check=True, stdout=subprocess.DEVNULL)
check_key_before_the_program()
check_signals_to_the_keeper()
check_keys()
for _ in range(3):
    check_saving()
