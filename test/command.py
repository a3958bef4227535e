"""Runs the built program, for the scripts here. It isn't a test itself."""
import os
import subprocess


def hashcheck(dump, formula, operations=None, sizes=None, load=None, timeout=None):
    """Returns the report, after checking that the exit code goes with its verdict.

    The dump is a text. Each of the operations is a line, such as ("insert", 22, 13). A table that
    grows has its sizes and its load.
    """
    command = [os.environ["PROGRAM"], "-", "--hash", formula]
    if operations:
        with open("ops", "w") as file:
            file.writelines(" ".join(map(str, line)) + "\n" for line in operations)
        command += ["--ops", "ops"]
    if load:
        command += ["--grow", ",".join(map(str, sizes)), "--load", str(load)]
    done = subprocess.run(command, input=dump, capture_output=True, text=True, timeout=timeout)
    verdict = (done.returncode, done.stdout[:6])
    assert verdict in [(0, "PASS: "), (1, "FAIL: ")], (command, verdict, done.stderr)
    return done.stdout


def spaced(slots):
    """A dump such as 22 - X."""
    return " ".join(map(str, slots))


def bracketed(slots):
    """A dump such as [22, None, X]."""
    return f"[{', '.join(map(str, slots))}]"
