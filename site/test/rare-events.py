#!/usr/bin/env python3
"""Checks a click with the mouse's middle button, and a browser that refuses to copy.

A page test has no step for either, so rare-events.html brings them about in Chromium.
"""
import sys

sys.dont_write_bytecode = True
from harness import check, site

check((site / "test/rare-events.html").read_text())
