#!/usr/bin/env python3
"""Tries the built server: the largest diaries, many agents, a kill, a full server and a clean stop.

The test runner sets PROGRAM and PORT, and starts this in an empty folder.
"""
import os
import socket
import subprocess
import time
from concurrent.futures import ThreadPoolExecutor
from datetime import datetime, timedelta

PORT = int(os.environ["PORT"])
NO_ROOM = "ERR full The server has no room"


def start_server():
    command = [os.environ["PROGRAM"], "--listen", f"127.0.0.1:{PORT}", "--data", "data"]
    server = subprocess.Popen(command, stdout=subprocess.PIPE)
    assert server.stdout.readline().startswith(b"listening")
    return server


class Agent:
    def __init__(self, address="127.0.0.1"):
        self.socket = socket.create_connection(("127.0.0.1", PORT), 60, (address, 0))
        self.lines = self.socket.makefile(encoding="utf-8")
        self.lines.readline()

    def ask(self, request, expected="OK"):
        """Returns the reply's last line, and keeps the others in `shown`."""
        self.socket.sendall(request.encode() + b"\n")
        self.shown = []
        while (line := next(self.lines)).startswith(" "):
            self.shown.append(line.strip())
        assert line.startswith(expected), f"{request[:80]} gave {line}"
        return line.rstrip()

    def start_sheet(self, end):
        """The allowance is an hour, and each minute late costs 1."""
        key = self.ask("NEW MV Serendib").split()[1]
        for line in ["TERMS working 16 1h 1440", "TERM notice 0h", "TERM excuses continue"]:
            self.ask(line)
        for line in [f"ARRIVED {at(0)}", f"READY all {at(0)}", f"COMPLETED {at(end)}"]:
            self.ask(line)
        return key

    def timed(self, request, expected="OK"):
        began = time.monotonic()
        line = self.ask(request, expected)
        print(f"{request}: {time.monotonic() - began:.2f} s")
        return line


def at(minute):
    return (datetime(2027, 1, 4) + timedelta(minutes=minute)).strftime("%Y-%m-%d %H:%M")


def longest_sheet():
    """Both sides fill their room, and every stretch has another deduction at each hatch."""
    agent = Agent()
    key = agent.start_sheet(end=20_000)
    for i in range(997):
        if i == 497:
            agent.ask(f"STOP rain 1 {at(0)} {at(1)}", "ERR full")
            agent.ask("DISPUTE")
        agent.ask(f"STOP rain {i % 16 + 1} {at(10 * i)} {at(10 * i + 144)} # {'x' * 120}")
    agent.ask(f"STOP rain 1 {at(0)} {at(1)}", "ERR full")

    # Each entry excuses a sixteenth of 144 minutes, which is 9.
    agent.timed("SHEET", f"OK In their version: Late charge USD {19_940 - 997 * 9:,}.00")
    agent.timed("COMPARE", "OK Their version is USD 4,500.00 better for the charterer.")
    return key


def most_contradictions():
    """Every stoppage overlaps every spell of work."""
    agent = Agent()
    agent.start_sheet(end=20_000)
    hatches = ",".join(str(hatch) for hatch in range(1, 17))
    for i in range(997):
        if i == 497:
            agent.ask("DISPUTE")
        agent.ask(f"{'WORK' if i % 2 else 'STOP rain'} {hatches} {at(i)} {at(10_000 + i)}")
    agent.timed("QUESTIONS", "OK In their version: 499 questions.")
    for side, count in [("OURS", 497), ("DISPUTE", 997)]:
        agent.ask(side)
        for i in range(0, count, 2):
            agent.ask(f"ANSWER E{i + 4} stopped")
    agent.timed("DIARY", "OK In their version: 1,000 entries.")
    agent.timed("SHEET", "OK In their version: Late charge USD 8,944.00")
    agent.timed("COMPARE", "OK Their version is USD 500.00 better for the charterer.")

    # The first stoppage then excuses 10,000 minutes, and the last just the one after all the work.
    for i in range(2, 997, 2):
        agent.ask(f"ANSWER E{i + 4} worked")
    agent.timed("SHEET", "OK In their version: Late charge USD 9,939.00")
    agent.timed("COMPARE", "OK Their version is USD 495.00 better for the owner.")

    # Their answer about the first stoppage covers all the work, and outlasts being left out.
    agent.timed("REMOVE E4")
    agent.timed("RESTORE E4")
    agent.timed("ANSWER E4 worked")
    assert agent.shown == ["This replaces ANSWER E4 stopped, and covers the work in "
                           + ", ".join(f"E{i + 4}" for i in range(1, 997, 2)) + "."]
    agent.ask("ANSWER E4 stopped")

    # That last minute comes after the allowance has run out.
    agent.ask("OURS")
    agent.ask("TERM excuses end except breakdown")
    agent.ask("DISPUTE")
    agent.timed("SHEET", "OK In their version: Late charge USD 9,940.00")

    agent.ask("OURS")
    agent.timed("REMOVE E4")
    assert agent.shown[0].startswith("They disputed E4.")


def most_overruns():
    """Both sides fill their room with rain from the calendar's first minute. Each ends later."""
    agent = Agent()
    agent.start_sheet(end=20_000)
    for i in range(997):
        if i == 497:
            agent.ask("DISPUTE")
        end = at(i + 1) if i < 996 else "9999-12-31 23:59"
        agent.ask(f"STOP rain all 0000-01-01 00:00 {end}")
    agent.timed("SHEET", "OK In their version: Early bonus USD 30.00")
    assert agent.shown[-999:-1] == [
        *(f"Check E{i + 4}: it begins 740350d before the arrival." for i in range(997)),
        "Check E1000: it ends 2912061d2h39m after the completion.",
    ]


def unended_file():
    """A long file is piped in, and its last line has no line ending."""
    agent = Agent()
    agent.start_sheet(end=20_000)
    agent.socket.sendall("\n".join(f"WORK 1 {at(i)} {at(i + 1)}" for i in range(497)).encode())
    agent.socket.shutdown(socket.SHUT_WR)
    *entered, last = agent.lines
    assert [line.split()[:2] for line in entered] == [["OK", f"E{i + 4}"] for i in range(496)]
    assert last == "ERR syntax The last line had no line ending, so it wasn't run.\n"


def most_late_breakdowns():
    """Both sides fill their room with breakdowns that begin after the allowance has run out."""
    agent = Agent()
    agent.start_sheet(end=20_000)
    agent.ask("TERM excuses end except breakdown")
    for i in range(997):
        if i == 497:
            agent.ask("DISPUTE")
        agent.ask(f"STOP breakdown {i % 16 + 1} {at(60 + 10 * i)} {at(60 + 10 * i + 144)}")

    # Each entry excuses a sixteenth of 144 minutes, which is 9.
    agent.timed("SHEET", f"OK In their version: Late charge USD {19_940 - 997 * 9:,}.00")
    agent.timed("COMPARE", "OK Their version is USD 4,500.00 better for the charterer.")


def most_cargo():
    """The heaviest ship at the slowest rate, whose hatches finish in turn amid the stoppages."""
    agent = Agent()
    agent.start_sheet(end=20_000)
    agent.ask("TERM allowance 1t")
    agent.ask("TERM despatch 1440")
    agent.timed("QUESTIONS", "OK 1 question.")
    for hatch in range(1, 17):
        agent.ask(f"LOADED {hatch} 100000t {at(1_000 * hatch)}")

    # Each lasts a minute for each open hatch, so it excuses one minute. They fill both sides' room.
    for i in range(981):
        if i == 481:
            agent.ask("DISPUTE")
        closed, start = i % 16, i % 16 * 1_000 + i // 16 * 16
        agent.ask(f"STOP rain 16 {at(start)} {at(start + 16 - closed)}")
    saved = 1_600_000 * 1_440 - 20_000 + 981
    agent.timed("SHEET", f"OK In their version: Early bonus USD {saved:,}.00")
    agent.timed("COMPARE", "OK Their version is USD 500.00 better for the charterer.")


def most_clashing_cargo():
    """Every LOADED but the last clashes with a later one."""
    agent = Agent()
    agent.start_sheet(end=20_000)
    for i in range(997):
        if i == 497:
            agent.ask("DISPUTE")
        agent.ask(f"LOADED 16 100000t {at(i)} # {'x' * 120}")
    agent.timed("QUESTIONS", "OK In their version: 996 questions.")
    agent.timed("SHEET", "ERR unsettled")


def small_sheet(minutes_late):
    agent = Agent()
    agent.start_sheet(end=60 + minutes_late)
    agent.ask("SHEET", f"OK Late charge USD {minutes_late}.00")


def start_sheets(office):
    """Returns the keys of as many sheets as one address is given."""
    agent = Agent(f"127.0.{1 + office // 250}.{1 + office % 250}")
    replies = [agent.ask("NEW MV Serendib", ("OK", NO_ROOM)) for _ in range(200)]
    return [reply.split()[1] for reply in replies if reply.startswith("OK")]


def full_server(sheets_so_far):
    """Many offices race for the last places, and one that was turned away gets the next."""
    with ThreadPoolExecutor(50) as pool:
        keys = [key for given in pool.map(start_sheets, range(501)) for key in given]
    assert len(set(keys)) == len(keys) == 100_000 - sheets_so_far

    agent = Agent("127.0.0.3")
    for _ in range(200):
        agent.ask("NEW MV Serendib", NO_ROOM)
    agent.ask(f"DELETE {keys[0]}")
    agent.ask("NEW MV Serendib")
    agent.ask("NEW MV Serendib", NO_ROOM)


server = start_server()
try:
    key = longest_sheet()
    most_contradictions()
    most_overruns()
    unended_file()
    most_late_breakdowns()
    most_cargo()
    most_clashing_cargo()
    with ThreadPoolExecutor(50) as pool:
        list(pool.map(small_sheet, range(1, 101)))
    Agent().ask("NEW " + "x" * 2_000, "ERR syntax That line is too long.")

    server.kill()
    server.wait()
    server = start_server()
    agent = Agent()
    agent.ask(f"OPEN {key}")
    agent.ask("COMPARE", "OK Their version is USD 4,500.00 better for the charterer.")

    for _ in range(200):
        agent.ask("NEW MV Serendib")
    agent.ask("NEW MV Serendib", "ERR full")
    agent.ask("DIARY", "ERR order")
    Agent().ask("NEW MV Serendib", "ERR full")
    Agent("127.0.0.2").ask("NEW MV Serendib")
    full_server(sheets_so_far=7 + 100 + 200 + 1)

    server.terminate()
    assert server.wait(timeout=10) == 0
finally:
    server.kill()
