#!/usr/bin/env python3
"""Checks that My cuts opens within a second with 2,000 results, and that Remove and Undo keep up.

A page test can't see this, since its clock is simulated.
"""
import sys

sys.dont_write_bytecode = True
from harness import check, site

check((site / "test/opens-in-time.html").read_text())
