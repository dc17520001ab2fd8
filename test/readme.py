#!/usr/bin/env python3
"""README.md's examples run as they're shown."""
import pathlib
import re
import subprocess
import sys

from harness import case, run_cases
from programs import day, pretend, printed, spawn

README = (pathlib.Path(__file__).parent.parent / "README.md").read_text()


def blocks(language):
    return re.findall(f"^```{language}\n(.*?)^```", README, re.MULTILINE | re.DOTALL)


@case()
def the_first_example_prints_what_is_shown():
    [script], [shown] = blocks("sh"), blocks("text")
    assert subprocess.check_output(["env", "TMPDIR=.", "sh", "-c", script], text=True) == shown


@case()
def the_python_program_joins_and_sleeps():
    program, _ = blocks("python")
    assert subprocess.check_output([sys.executable, "-c", program], text=True) == f"ok {day(2)}\n"


@case(is_clock_stopped=True)
def it_can_be_spawned_with_its_as_line():
    program, as_line = blocks("python")
    pathlib.Path("a.py").write_text(program.replace('ask("join scheduler")', f"print({as_line})"))
    assert spawn("a", "exec python3 a.py") == 0 and pretend("step", "2d") == (0, day(3))
    assert printed("a") == [f"ok {day(1)}", f"ok {day(2)}"]
    assert pretend("wait", "a") == (0, "exited 0")


run_cases()
