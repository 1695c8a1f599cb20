#!/usr/bin/env python3
# Checks real files on standard input: whole, with a title already read, and open for writing.
import os
import pathlib
import signal
import subprocess

from lineup import HEADER, TIMEOUT, start

INPUT = pathlib.Path("in.csv")


def export(title, salary, member_count):
    row = b"m%08d,salary,2020-01-01,,%d,2020-01-01\n"
    rows = b"".join(row % (member, salary) for member in range(member_count))
    return title + HEADER.encode() + rows


def start_after_title(file, title):
    assert file.read(len(title)) == title
    return start(["-"], "out", "4M", stdin=file, stderr=subprocess.PIPE, text=True)


def result():
    return {path.name: path.read_text() for path in pathlib.Path("out").iterdir()}


def check_unchanged(title, mode):
    INPUT.write_bytes(export(title, 11111, 1))
    with open(INPUT, mode, buffering=0) as file:
        process = start_after_title(file, title)
        assert process.communicate(timeout=TIMEOUT)[1] == "" and process.returncode == 0
    assert result()["sources.csv"].endswith("\nm00000000,2020-01-01,,salary,11111,-,2\n")


# The program shares this file's position. Returns false if it had read it all before it stopped.
def stop_midway(process, file, title):
    while file.tell() == len(title):
        assert process.poll() is None or file.tell() > len(title)
    process.send_signal(signal.SIGSTOP)
    if process.returncode is None:
        os.waitid(os.P_PID, process.pid, os.WSTOPPED | os.WEXITED | os.WNOWAIT)
    return file.tell() < INPUT.stat().st_size


def check_rewritten(title, mode):
    old, new = export(title, 11111, 500_000), export(title, 22222, 500_000)
    for _ in range(20):
        INPUT.write_bytes(old)
        before = result()
        with open(INPUT, mode, buffering=0) as file:
            process = start_after_title(file, title)
            is_midway = stop_midway(process, file, title)
            if is_midway:
                INPUT.write_bytes(new)
            process.send_signal(signal.SIGCONT)
            _, message = process.communicate(timeout=TIMEOUT)
        if is_midway:
            assert process.returncode == 2 and "changed" in message, (process.returncode, message)
            assert result() == before
            return
    raise AssertionError("no run could be stopped midway")


check_unchanged(b"", "rb")
for title, mode in [(b"Payroll export\n", "rb"), (b"", "r+b")]:
    check_unchanged(title, mode)
    check_rewritten(title, mode)
