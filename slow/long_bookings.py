#!/usr/bin/env python3
"""Books drafts that take longer to clear than a transaction may be idle. After `stet build`, run:

    DATA=$(mktemp -d) PORT=8081 PROGRAM=tmp/main sh kit/bin/with-database python3 -B slow/long_bookings.py
"""
import random
import sys
from pathlib import Path

sys.path.insert(0, str(Path(__file__).resolve().parent.parent / "test"))
from server import run
from shapes import check_shape

run(lambda: check_shape(random.Random(1), cuts=1, assets=500, unlike=500, licenses=250, reach=1))
