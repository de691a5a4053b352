#!/usr/bin/env python3
"""Runs the built program's month end over ten years of returns, with 247,000 lines."""
import datetime
import os
import re
import subprocess

STOPES, CONTRACTORS, WEEKS, LINES = 5000, 10, 520, 50
START = datetime.date(2020, 1, 6)


def week_name(week):
    return f"{START + datetime.timedelta(weeks=week):%G-W%V}"


def tonnes(kilograms):
    return f"{kilograms // 1000}.{kilograms % 1000:03}"


def part(name, lines):
    return f"--b\nContent-Disposition: attachment; filename={name}\n\n" + "\n".join(lines) + "\n"


with open("stopes.csv", "w") as register:
    register.write("stope,aliases,fired\n")
    register.writelines(f"Stope {stope},S{stope},{START}\n" for stope in range(STOPES))

serial = sheets = pickups = booked = differing = 0
missing = []
with open("returns.mbox", "w") as box:
    for week in range(WEEKS):
        monday = START + datetime.timedelta(weeks=week)
        for contractor in range(CONTRACTORS):
            title = f"Haulier {contractor}, {week_name(week)}"
            if week % 20 == contractor + 1:
                missing.append(f"  {title}")
                continue

            sheet, log = ["stope,tonnes"], ["stope,date,tonnes"]
            for _ in range(LINES):
                serial += 1
                drawn = 40_000 + serial % 9973
                picked = drawn + serial % 2501 - 1250
                sheet.append(f"S{serial % STOPES},{tonnes(drawn)}")
                log.append(f"S{serial % STOPES},{monday},{tonnes(picked)}")
                differs = 50 * abs(picked - drawn) > drawn
                sheets += drawn
                pickups += picked
                booked += min(drawn, picked) if differs else drawn
                differing += differs

            box.write(f"From a@b.example Mon Mar  9 08:00:00 2026\nSubject: Survey return: {title}\n")
            box.write("Content-Type: multipart/mixed; boundary=b\n\n")
            box.write(part("tonnage.csv", sheet) + part("pickups.csv", log) + "--b--\n\n")

period = f"0000-W01..{week_name(WEEKS - 1)}"
command = [os.environ["PROGRAM"], "--reconcile", period, "returns.mbox", "stopes.csv"]
run = subprocess.run(command, capture_output=True, encoding="utf-8", timeout=120)
assert (run.returncode, run.stderr) == (1, ""), run.stderr
summary, by_stope, _, compared, not_sent = run.stdout.split("\n\n")
assert summary.splitlines()[2] == f"Rows: {2 * serial} accepted, 0 rejected", summary
assert by_stope.split()[-3:] == [tonnes(sheets), tonnes(pickups), tonnes(booked)]
assert len(compared.splitlines()) == 2 + serial
assert compared.count(" differs ") == differing
assert not_sent.splitlines() == ["Missing returns"] + missing

# The report is the same if each week has its own spelling of each name, and --same joins them.
with open("returns.mbox") as box:
    respelled = re.sub(r"(Haulier \d), (\d{4})-W(\d\d)", r"\1 Ltd \2/\3, \2-W\3", box.read())
with open("returns.mbox", "w") as box:
    box.write(respelled)
others = re.findall(r"((Haulier \d) Ltd [\d/]+)", respelled)
assert len(others) == serial // LINES
command += [f"--same={other}={name}" for other, name in others]
joined = subprocess.run(command, capture_output=True, encoding="utf-8", timeout=120)
assert (joined.returncode, joined.stderr) == (1, ""), joined.stderr
assert joined.stdout == run.stdout
