#!/usr/bin/env python3
"""Runs the built program on ten years of returns, written by Python's own mail library."""
import datetime
import mailbox
import os
import subprocess
from email.message import EmailMessage

STOPES, CONTRACTORS, WEEKS, ROWS = 5000, 10, 520, 100
START = datetime.date(2020, 1, 6)


def firing_date(stope):
    return START + datetime.timedelta(days=stope % 1000)


with open("stopes.csv", "w") as register:
    register.write("stope,aliases,fired\n")
    for stope in range(STOPES):
        register.write(f"Stope {stope},S{stope},{firing_date(stope)}\n")

box = mailbox.mbox("returns.mbox")
serial = kilograms = accepted = 0
for week in range(WEEKS):
    monday = START + datetime.timedelta(weeks=week)
    for contractor in range(CONTRACTORS):
        lines = ["stope,date,tonnes"]
        for _ in range(ROWS):
            serial += 1
            stope, weight = serial * 7 % (STOPES + 3), serial % 50_000
            day = monday + datetime.timedelta(days=serial % 7)
            lines.append(f"S{stope},{day},{weight // 1000}.{weight % 1000:03}")
            if stope < STOPES and day >= firing_date(stope):
                accepted += 1
                kilograms += weight

        # The subject is long enough to be wrapped, and has to be encoded.
        name = f"Société {contractor} de Transport Minier et de Travaux Souterrains du Nord"
        message = EmailMessage()
        message["Subject"] = f"Survey return: {name}, {monday:%G-W%V}"
        message.set_content("From the site office.")
        encoding = ("base64", "quoted-printable", "7bit")[week % 3]
        message.add_attachment("\n".join(lines), subtype="csv", filename="pickups.csv", cte=encoding)
        for _ in range(2 if contractor == 0 else 1):
            box.add(message)
box.close()

command = [os.environ["PROGRAM"], "returns.mbox", "stopes.csv"]
run = subprocess.run(command, capture_output=True, encoding="utf-8", timeout=120)
assert (run.returncode, run.stderr) == (1, ""), run.stderr
summary, by_stope, by_contractor, *_ = run.stdout.split("\n\n")
assert summary.splitlines() == [
    f"Messages: {WEEKS * CONTRACTORS} counted, {WEEKS} resent, 0 refused",
    f"Rows: {accepted} accepted, {serial - accepted} rejected",
], summary
assert by_stope.split()[-1] == f"{kilograms // 1000}.{kilograms % 1000:03}"
assert len(by_contractor.splitlines()) == 2 + CONTRACTORS
assert run.stdout.count("\n  message ") == WEEKS + serial - accepted
