#!/usr/bin/env python3
"""Tries the built server: the largest diaries, many agents, a kill, a full server and a clean stop.

The test runner sets PROGRAM and PORT, and starts this in an empty folder.
"""
import os
import socket
import subprocess
import time
from concurrent.futures import ThreadPoolExecutor
from datetime import datetime, timedelta

PORT = int(os.environ["PORT"])
NO_ROOM = "ERR full The server has no room"

SIDE_ROOM = 500  # The entries that each side may have.
STAY_ENTRIES = 3  # Every sheet begins with an arrival, a readiness and a completion.
OUR_ROOM = SIDE_ROOM - STAY_ENTRIES
BOTH_ROOM = OUR_ROOM + SIDE_ROOM

keys_given = []  # One for each sheet that any agent has started.


def start_server():
    command = [os.environ["PROGRAM"], "--listen", f"127.0.0.1:{PORT}", "--data", "data"]
    server = subprocess.Popen(command, stdout=subprocess.PIPE)
    assert server.stdout.readline().startswith(b"listening")
    return server


class Agent:
    def __init__(self, address="127.0.0.1"):
        self.socket = socket.create_connection(("127.0.0.1", PORT), 60, (address, 0))
        self.lines = self.socket.makefile(encoding="utf-8")
        self.lines.readline()

    def ask(self, request, expected="OK"):
        """Returns the reply's last line, and keeps the others in `shown`."""
        self.socket.sendall(request.encode() + b"\n")
        self.shown = []
        while (line := next(self.lines)).startswith(" "):
            self.shown.append(line.strip())
        assert line.startswith(expected), f"{request[:80]} gave {line}"
        if request.startswith("NEW ") and line.startswith("OK"):
            keys_given.append(line.split()[1])
        return line.rstrip()

    def start_sheet(self, end):
        """The allowance is an hour, and each minute late costs 1."""
        key = self.ask("NEW MV Serendib").split()[1]
        for line in ["TERMS working 16 1h 1440", "TERM notice 0h", "TERM excuses continue"]:
            self.ask(line)
        for line in [f"ARRIVED {at(0)}", f"READY all {at(0)}", f"COMPLETED {at(end)}"]:
            self.ask(line)
        return key

    def fill_both_sides(self, entry, our_room=OUR_ROOM):
        """Enters entry(0), entry(1) and so on, until our side is full and then theirs is.

        Returns how many that took, and leaves the agent in their version.
        """
        count = our_room + SIDE_ROOM
        for side, indexes in [("OURS", range(our_room)), ("DISPUTE", range(our_room, count))]:
            self.ask(side)
            for i in indexes:
                self.ask(entry(i))
            self.ask(f"STOP rain 1 {at(0)} {at(1)}", "ERR full")
        return count

    def timed(self, request, expected="OK"):
        began = time.monotonic()
        line = self.ask(request, expected)
        print(f"{request}: {time.monotonic() - began:.2f} s")
        return line


def at(minute):
    return (datetime(2027, 1, 4) + timedelta(minutes=minute)).strftime("%Y-%m-%d %H:%M")


def entry_id(i):
    """The number of the entry at that index, among those that follow the stay's own."""
    return f"E{STAY_ENTRIES + 1 + i}"


def longest_sheet():
    """Both sides fill their room, and every stretch has another deduction at each hatch."""
    agent = Agent()
    key = agent.start_sheet(end=20_000)
    agent.fill_both_sides(
        lambda i: f"STOP rain {i % 16 + 1} {at(10 * i)} {at(10 * i + 144)} # {'x' * 120}")

    # Each entry excuses a sixteenth of 144 minutes, which is 9.
    agent.timed("SHEET", f"OK In their version: Late charge USD {19_940 - BOTH_ROOM * 9:,}.00")
    agent.timed("COMPARE", "OK Their version is USD 4,500.00 better for the charterer.")
    return key


def most_contradictions():
    """Every stoppage overlaps every spell of work."""
    agent = Agent()
    agent.start_sheet(end=20_000)
    hatches = ",".join(str(hatch) for hatch in range(1, 17))
    agent.fill_both_sides(
        lambda i: f"{'WORK' if i % 2 else 'STOP rain'} {hatches} {at(i)} {at(10_000 + i)}")
    agent.timed("QUESTIONS", "OK In their version: 499 questions.")
    for side, count in [("OURS", OUR_ROOM), ("DISPUTE", BOTH_ROOM)]:
        agent.ask(side)
        for i in range(0, count, 2):
            agent.ask(f"ANSWER {entry_id(i)} stopped")
    agent.timed("DIARY", "OK In their version: 1,000 entries.")
    agent.timed("SHEET", "OK In their version: Late charge USD 8,944.00")
    agent.timed("COMPARE", "OK Their version is USD 500.00 better for the charterer.")

    # The first stoppage then excuses 10,000 minutes, and the last just the one after all the work.
    for i in range(2, BOTH_ROOM, 2):
        agent.ask(f"ANSWER {entry_id(i)} worked")
    agent.timed("SHEET", "OK In their version: Late charge USD 9,939.00")
    agent.timed("COMPARE", "OK Their version is USD 495.00 better for the owner.")

    # Their answer about the first stoppage covers all the work, and outlasts being left out.
    agent.timed("REMOVE E4")
    agent.timed("RESTORE E4")
    agent.timed("ANSWER E4 worked")
    assert agent.shown == ["This replaces ANSWER E4 stopped, and covers the work in "
                           + ", ".join(entry_id(i) for i in range(1, BOTH_ROOM, 2)) + "."]
    agent.ask("ANSWER E4 stopped")

    # That last minute comes after the allowance has run out.
    agent.ask("OURS")
    agent.ask("TERM excuses end except breakdown")
    agent.ask("DISPUTE")
    agent.timed("SHEET", "OK In their version: Late charge USD 9,940.00")

    agent.ask("OURS")
    agent.timed("REMOVE E4")
    assert agent.shown[0].startswith("They disputed E4.")


def most_overruns():
    """Both sides fill their room with rain from the calendar's first minute. Each ends later."""
    agent = Agent()
    agent.start_sheet(end=20_000)
    ends = [at(minute) for minute in range(1, BOTH_ROOM)] + ["9999-12-31 23:59"]
    agent.fill_both_sides(lambda i: f"STOP rain all 0000-01-01 00:00 {ends[i]}")
    agent.timed("SHEET", "OK In their version: Early bonus USD 30.00")
    assert agent.shown[-BOTH_ROOM - 2:-1] == [
        *(f"Check {entry_id(i)}: it begins 740350d before the arrival." for i in range(BOTH_ROOM)),
        "Check E1000: it ends 2912061d2h39m after the completion.",
    ]


def unended_file():
    """A long file is piped in, and its last line has no line ending."""
    agent = Agent()
    agent.start_sheet(end=20_000)
    lines = [f"WORK 1 {at(i)} {at(i + 1)}" for i in range(OUR_ROOM)]
    agent.socket.sendall("\n".join(lines).encode())
    agent.socket.shutdown(socket.SHUT_WR)
    *entered, last = agent.lines
    confirmations = [["OK", entry_id(i)] for i in range(OUR_ROOM - 1)]
    assert [line.split()[:2] for line in entered] == confirmations
    assert last == "ERR syntax The last line had no line ending, so it wasn't run.\n"


def most_late_breakdowns():
    """Both sides fill their room with breakdowns that begin after the allowance has run out."""
    agent = Agent()
    agent.start_sheet(end=20_000)
    agent.ask("TERM excuses end except breakdown")
    agent.fill_both_sides(
        lambda i: f"STOP breakdown {i % 16 + 1} {at(60 + 10 * i)} {at(60 + 10 * i + 144)}")

    # Each entry excuses a sixteenth of 144 minutes, which is 9.
    agent.timed("SHEET", f"OK In their version: Late charge USD {19_940 - BOTH_ROOM * 9:,}.00")
    agent.timed("COMPARE", "OK Their version is USD 4,500.00 better for the charterer.")


def most_cargo():
    """The heaviest ship at the slowest rate, whose hatches finish in turn amid the stoppages."""
    agent = Agent()
    agent.start_sheet(end=20_000)
    agent.ask("TERM allowance 1t")
    agent.ask("TERM despatch 1440")
    agent.timed("QUESTIONS", "OK 1 question.")
    for hatch in range(1, 17):
        agent.ask(f"LOADED {hatch} 100000t {at(1_000 * hatch)}")

    def rain(i):
        """It lasts a minute for each open hatch, so it excuses one minute."""
        closed, start = i % 16, i % 16 * 1_000 + i // 16 * 16
        return f"STOP rain 16 {at(start)} {at(start + 16 - closed)}"

    excused = agent.fill_both_sides(rain, our_room=OUR_ROOM - 16)  # Each hatch has its LOADED.
    saved = 1_600_000 * 1_440 - 20_000 + excused
    agent.timed("SHEET", f"OK In their version: Early bonus USD {saved:,}.00")
    agent.timed("COMPARE", "OK Their version is USD 500.00 better for the charterer.")


def most_clashing_cargo():
    """Every LOADED but the last clashes with a later one."""
    agent = Agent()
    agent.start_sheet(end=20_000)
    agent.fill_both_sides(lambda i: f"LOADED 16 100000t {at(i)} # {'x' * 120}")
    agent.timed("QUESTIONS", f"OK In their version: {BOTH_ROOM - 1} questions.")
    agent.timed("SHEET", "ERR unsettled")


def small_sheet(minutes_late):
    agent = Agent()
    agent.start_sheet(end=60 + minutes_late)
    agent.ask("SHEET", f"OK Late charge USD {minutes_late}.00")


def start_sheets(office):
    """Starts as many sheets as one address is given, or the server has room for."""
    agent = Agent(f"127.0.{1 + office // 250}.{1 + office % 250}")
    for _ in range(200):
        agent.ask("NEW MV Serendib", ("OK", NO_ROOM))


def full_server():
    """Many offices race for the last places, and one that was turned away gets the next."""
    with ThreadPoolExecutor(50) as pool:
        list(pool.map(start_sheets, range(501)))
    assert len(set(keys_given)) == len(keys_given) == 100_000

    agent = Agent("127.0.0.3")
    for _ in range(200):
        agent.ask("NEW MV Serendib", NO_ROOM)
    agent.ask(f"DELETE {keys_given[-1]}")
    agent.ask("NEW MV Serendib")
    agent.ask("NEW MV Serendib", NO_ROOM)


server = start_server()
try:
    key = longest_sheet()
    most_contradictions()
    most_overruns()
    unended_file()
    most_late_breakdowns()
    most_cargo()
    most_clashing_cargo()
    with ThreadPoolExecutor(50) as pool:
        list(pool.map(small_sheet, range(1, 101)))
    Agent().ask("NEW " + "x" * 2_000, "ERR syntax That line is too long.")

    server.kill()
    server.wait()
    server = start_server()
    agent = Agent()
    agent.ask(f"OPEN {key}")
    agent.ask("COMPARE", "OK Their version is USD 4,500.00 better for the charterer.")

    for _ in range(200):
        agent.ask("NEW MV Serendib")
    agent.ask("NEW MV Serendib", "ERR full")
    agent.ask("DIARY", "ERR order")
    Agent().ask("NEW MV Serendib", "ERR full")
    Agent("127.0.0.2").ask("NEW MV Serendib")
    full_server()

    server.terminate()
    assert server.wait(timeout=10) == 0
finally:
    server.kill()
