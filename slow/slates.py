#!/usr/bin/env python3
"""Times $PROGRAM on drawn slates of 8,000,000 ballots, against as many random rankings."""
import pathlib
import sys

sys.path.insert(0, str(pathlib.Path(__file__).resolve().parent.parent / "test"))
import slates

slates.check_drawn_slates(8_000_000)
