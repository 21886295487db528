"""Runs the built program for every check of its speed, here and in slow/."""
import os
import re
import resource
import subprocess


def timed(rows, *arguments, limit=None, exit_code=1):
    """What's printed for the table with these rows below its diagonal, and the time.

    That's the processor's time on all cores, which other scripts don't disturb. A run that reaches
    `limit` seconds of it is stopped.
    """
    def set_limit():
        if limit is not None:
            resource.setrlimit(resource.RLIMIT_CPU, (int(limit) + 1, int(limit) + 1))

    text = "".join(",".join(map(str, row + [1])) + "\n" for row in rows)
    command = [os.environ["PROGRAM"], *arguments]
    before = sum(resource.getrusage(resource.RUSAGE_CHILDREN)[:2])
    done = subprocess.run(command, input=text, capture_output=True, text=True, preexec_fn=set_limit)
    seconds = sum(resource.getrusage(resource.RUSAGE_CHILDREN)[:2]) - before
    assert limit is None or seconds <= limit, f"{arguments}: took over {limit:.1f} s"
    assert done.returncode == exit_code, (arguments, done.returncode, done.stderr)
    return done.stdout, seconds


def suspects_in(output):
    return re.findall(r"(\S+)%  (x\d+)\n", output)


def by_hand(rows):
    """The suspects that --doubt finds among the evidence's variables, and the time it takes."""
    report, seconds = timed(rows)
    found = []
    for name in re.findall(r"\d  (x\d+)\n", report):
        output, more = timed(rows, "--doubt", name)
        seconds += more
        found += [(needed, name) for needed in re.findall(r"toward 0 by (\S+)%", output)]
    return sorted(found, key=lambda suspect: float(suspect[0])), seconds
