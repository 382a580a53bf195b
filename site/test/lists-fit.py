#!/usr/bin/env python3
"""Checks that the two lists under the patch show every half in full.

A page test can't see this, since a <select> that cuts its text short reports no overflow. So this
serves the built site beside lists-fit.html, which measures the lists in Chromium and posts back.
"""
import json, sys

sys.dont_write_bytecode = True
from harness import check, site

families = (site / "src/words.txt").read_text().splitlines()
everyday = [family.split()[0].upper() for family in families if not family.startswith("?")]

# A half has at most four letters, and leaves at least three for the bridge and the other half.
halves = sorted({half for word in everyday if len(word) >= 7 for half in (word[:4], word[-4:])})
check((site / "test/lists-fit.html").read_text().replace("HALVES", json.dumps(halves)))
