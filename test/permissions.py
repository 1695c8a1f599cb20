#!/usr/bin/env python3
# Checks the result's permissions on a real disk, with a umask and with ACLs.
import errno
import os
import struct
import subprocess
import time

from lineup import HEADER, RESULTS, TIMEOUT, start

INPUT = HEADER + "m,salary,2020-01-01,,100,2020-01-01\n"
PATHS = PERIODS, SOURCES, ISSUES = [f"out/{name}" for name in RESULTS]
ACL = "system.posix_acl_access"


def has_begun_writing():
    try:
        return sum(it.name[0] == "." and it.stat().st_size > 0 for it in os.scandir("out")) == 3
    except FileNotFoundError:
        return False


def modes_after_run(umask=0o022, meanwhile=lambda: None):
    process = start(["-"], "out", stdin=subprocess.PIPE, text=True, umask=umask)
    deadline = time.monotonic() + TIMEOUT
    while not has_begun_writing():
        assert process.poll() is None and time.monotonic() < deadline
        time.sleep(0.01)
    meanwhile()
    process.communicate(INPUT, timeout=TIMEOUT)
    assert process.returncode == 0
    return [os.stat(path).st_mode & 0o777 for path in PATHS]


def check_modes():
    assert modes_after_run(umask=0o002) == [0o664] * 3
    assert modes_after_run(umask=0o077) == [0o664] * 3
    os.remove(PERIODS)
    assert modes_after_run(umask=0o027) == [0o640, 0o664, 0o664]
    assert modes_after_run(meanwhile=lambda: os.chmod(ISSUES, 0o600)) == [0o640, 0o664, 0o600]
    os.remove(PERIODS)
    assert modes_after_run() == [0o600, 0o664, 0o600]


# The mode then shows as 640, though the file's group can't read it.
def acl_for_reader(user):
    entries = [(1, 6, -1), (2, 4, user), (4, 0, -1), (16, 4, -1), (32, 0, -1)]
    return struct.pack("<I", 2) + b"".join(struct.pack("<HHi", *entry) for entry in entries)


def share_with(user):
    for path in PATHS:
        os.setxattr(path, ACL, acl_for_reader(user))


def check_acls():
    assert modes_after_run(meanwhile=lambda: share_with(77)) == [0o640] * 3
    os.remove(PERIODS)
    assert modes_after_run() == [0o640] * 3
    assert all(os.getxattr(path, ACL) == acl_for_reader(77) for path in PATHS)

    os.remove(PERIODS)
    os.setxattr(ISSUES, ACL, acl_for_reader(78))
    assert modes_after_run() == [0o600, 0o640, 0o640]


check_modes()
try:
    share_with(76)
except OSError as error:
    assert error.errno == errno.EOPNOTSUPP, error
    with open(os.environ["SKIP_FILE"], "w") as file:
        file.write("this disk has no ACLs")
else:
    check_acls()
