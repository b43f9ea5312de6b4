"""Runs the built program and reads its report, for the scripts beside this one."""
import collections
import json
import os
import resource
import subprocess

Run = collections.namedtuple("Run", "exit_code report message seconds")


def run(field, *options, max_seconds=90):
    """Runs the program on a field. Seconds are of processor time, so a busy machine doesn't count."""
    def limit():
        resource.setrlimit(resource.RLIMIT_CPU, (max_seconds, max_seconds))

    before = os.times().children_user
    done = subprocess.run([os.environ["PROGRAM"], "-", *options], input=json.dumps(field),
                          text=True, capture_output=True, preexec_fn=limit)
    return Run(done.returncode, done.stdout, done.stderr, os.times().children_user - before)


def plan(field, *options, **limits):
    """The same, for a field that has a calendar."""
    result = run(field, *options, **limits)
    assert result.exit_code == 0, (result.exit_code, result.message)
    return result


def rows(report, title):
    """The words in each row of a table, below its heading, with no commas in their numbers."""
    section = report.split(title + "\n")[1].split("\n\n")[0]
    return [line.replace(",", "").split() for line in section.splitlines()[1:]]


def lost(report):
    return int(rows(report, "DAILY VOLUMES")[-1][3])


def expect_promises_kept(report):
    assert "Every promise is kept" in report, report.split("SHORT DAYS")[1]
