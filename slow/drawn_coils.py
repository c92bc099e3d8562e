#!/usr/bin/env python3
"""Runs 24 drawn orders through each of test/quality_coil.py and test/quality_kerf.py, which only have
time for two. It takes about five minutes: PROGRAM=tmp/main slow/drawn_coils.py"""
import sys
from concurrent.futures import ThreadPoolExecutor
from pathlib import Path

sys.path.insert(0, str(Path(__file__).resolve().parents[1] / "test"))
import quality_coil
import quality_kerf

with ThreadPoolExecutor(4) as pool:
    checks = [pool.submit(script.check_drawn_order, seed)
              for script in (quality_coil, quality_kerf) for seed in range(24)]
failures = [repr(check.exception()) for check in checks if check.exception()]
sys.exit("\n".join(failures) or 0)
