#!/usr/bin/env python3
"""Works out the most risks that are allowed, on the largest mesh. That takes several minutes.

    stet build && PROGRAM=$PWD/tmp/main PORT=7000 slow/risks.py
"""
import pathlib, subprocess, tempfile

script = pathlib.Path(__file__).resolve().parent.parent / "test" / "risks.py"
with tempfile.TemporaryDirectory() as folder:
    subprocess.run([script, "71"], cwd=folder, check=True)
