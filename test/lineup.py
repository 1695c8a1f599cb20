# What the scripts in this folder share. It has no #! line, so it isn't run as one of them.
import filecmp
import os
import subprocess

PROGRAM = os.environ["PROGRAM"]
HEADER = "member,field,from,to,value,recorded\n"
FIELDS = ["salary", "hours", "membership"]
RESULTS = ["periods.csv", "sources.csv", "issues.csv"]

# No run should come near this many seconds.
TIMEOUT = 120


# The options are those of subprocess.Popen.
def start(arguments, out, memory=None, cores=None, **options):
    command = [PROGRAM, *arguments, "--out", out]
    if memory is not None:
        command += ["--memory", str(memory)]
    env = None if cores is None else {**os.environ, "STET_CORES": str(cores)}
    return subprocess.Popen(command, env=env, **options)


def run(arguments, out, memory=None, cores=None, exit_code=0):
    with start(arguments, out, memory, cores) as process:
        try:
            assert process.wait(TIMEOUT) == exit_code, (process.args, process.returncode)
        finally:
            process.kill()


# The names of the result files that are the same in two folders.
def equal_results(folder, other):
    return filecmp.cmpfiles(folder, other, RESULTS, shallow=False)[0]


def write_input(name, lines):
    with open(name, "w") as file:
        file.write(HEADER)
        file.writelines(lines)
    return name
