#!/usr/bin/env python3
"""Runs a large district's whole year through $PROGRAM, with a stall and kills along the way, and
compares what payroll ends up holding with a plain calculation. It takes the number of teachers."""
import collections
import datetime
import json
import os
import pathlib
import random
import subprocess
import sys
import time

demo = pathlib.Path(__file__).resolve().parent.parent / "demo"
sys.dont_write_bytecode = True
sys.path.insert(0, str(demo))
from payroll import Payroll

teachers = int(sys.argv[1]) if len(sys.argv) > 1 else 1000
district = json.loads((demo / "district.json").read_text())
dates = [datetime.date(2026, 8, 31) + datetime.timedelta(days) for days in range(285)]
holidays = district["calendar"]["holidays"]
school_days = [str(date) for date in dates if date.weekday() < 5 and str(date) not in holidays]

rng = random.Random(1)
rows, expected = [], {}
for number in range(teachers):
    at = 0
    while at < len(school_days):
        run = school_days[at:at + rng.randint(1, 9)]
        at += len(run)
        where = f"S{rng.randrange(40)},T{number}"
        for date in run:
            rows += [f"{where},{date},2,C{at},C{at}"] * rng.choice([1, 1, 1, 2])
            if rng.random() < 0.1:
                rows.append(f"{where},{date},1,WRONG,")
            expected[f"T{number}", date] = 16500 if len(run) >= 5 else 12000
rng.shuffle(rows)

inbox = pathlib.Path("year/inbox")
inbox.mkdir(parents=True)
(inbox.parent / "district.json").write_text(json.dumps(district))
payroll = Payroll(int(os.environ["PORT"]))
payroll.stalls.append(12)
environment = dict(os.environ, PAYROLL_URL=os.environ["URL"], PAYROLL_TOKEN="test")
command = [os.environ["PROGRAM"], "run", "year"]

with open("log", "w") as log:
    for part in range(3):
        header = "school,teacher,date,revision,morning,afternoon\n"
        (inbox / f"{part}.csv").write_text(header + "\n".join(rows[part::3]))
        held_before, deadline = len(payroll.held), time.monotonic() + 60
        worker = subprocess.Popen(command + ["--gather", "0s"], env=environment, stderr=log)
        try:
            while len(payroll.held) < held_before + teachers // 2:
                assert worker.poll() is None and time.monotonic() < deadline, "it stopped sending"
                time.sleep(0.01)
        finally:
            worker.kill()
            worker.wait()

    subprocess.run(command + ["--once"], env=environment, stderr=log, check=True, timeout=300)

paid = collections.Counter()
for adjustment in payroll.held.values():
    for line in adjustment["lines"]:
        assert line["period"] == "rest", line
        paid[adjustment["teacher"], line["date"]] += line["cents"]
assert dict(paid) == expected
print(f"{len(rows)} rows became {len(payroll.held)} adjustments")
