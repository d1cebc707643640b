#!/usr/bin/env python3
"""Works out the most risks that are allowed, on the largest mesh. That takes several minutes.

    stet build && PROGRAM=$PWD/tmp/main PORT=7000 slow/risks.py
"""
import os, pathlib, sys, tempfile

sys.path.insert(0, str(pathlib.Path(__file__).resolve().parent.parent / "test"))
from largest import mesh
from upsets import try_risks

with tempfile.TemporaryDirectory() as folder:
    os.chdir(folder)
    try_risks(mesh())
