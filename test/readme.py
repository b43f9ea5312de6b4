#!/usr/bin/env python3
"""Checks that README.md's first field gives the report that it shows."""
import json
import pathlib
import re
import textwrap

from program import plan

readme = (pathlib.Path(__file__).parent.parent / "README.md").read_text()
blocks = [textwrap.dedent(block) for block in re.findall(r"^    .*\n(?:\n?    .*\n)*", readme, re.M)]
field = next(block for block in blocks if block.startswith("{"))
shown = next(block for block in blocks if block.startswith("CALENDAR"))
report = plan(json.loads(field)).report
assert report == shown, report
