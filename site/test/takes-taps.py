#!/usr/bin/env python3
"""Checks that every key and button on a touch screen can be scrolled to, and takes a tap there.

A page test can't set the browser's font, and would be too slow for so many windows.
"""
import sys

sys.dont_write_bytecode = True
from harness import check, site

touch = "primaryPointerType=2,availablePointerTypes=2,primaryHoverType=1,availableHoverTypes=1"
page = (site / "test/takes-taps.html").read_text()
for font in [16, 24]:
    check(page.replace("FONT", str(font)), f"--blink-settings={touch},defaultFontSize={font}")
