"""Runs the built program, in the folder that the script started in."""
import json
import os
import re
import resource
import subprocess


def write_input(lab, sample_files):
    """Returns the files' names, with the lab's first."""
    contents = {"lab.json": lab}
    contents.update({f"samples{at + 1}.json": each for at, each in enumerate(sample_files)})
    for name, value in contents.items():
        with open(name, "w", encoding="utf-8") as file:
            json.dump(value, file, ensure_ascii=False)
    return list(contents)


def release_options(names):
    """The names are in capitals, since case mustn't matter."""
    return [f"--release={name.upper()}" for name in names]


def launch(paths, *options, timeout=None):
    """Returns the finished process, however it ended."""
    return subprocess.run([os.environ["PROGRAM"], *options, *paths],
                          capture_output=True, encoding="utf-8", check=False, timeout=timeout)


def print_plan(paths, *options, timeout=None):
    """Returns what was printed, by a run that has to end with a plan."""
    outcome = launch(paths, *options, timeout=timeout)
    assert outcome.stderr == "", outcome.stderr
    assert outcome.returncode == ("\nLEFT OUT\n" in outcome.stdout)
    return outcome.stdout


def time_plan(lab, sample_files, *options):
    """Returns how many samples were planned, and how many seconds of the processor that took."""
    paths = write_input(lab, sample_files)
    before = resource.getrusage(resource.RUSAGE_CHILDREN).ru_utime
    printed = print_plan(paths, "--effort=2", *options, timeout=90)
    seconds = resource.getrusage(resource.RUSAGE_CHILDREN).ru_utime - before
    return int(re.match(r"Planned (\S+)", printed)[1].replace(",", "")), seconds
