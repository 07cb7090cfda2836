#!/usr/bin/env python3
"""Gives the built recorder a long history, and callers who misbehave.

DELIVERIES sets the length of the history.
"""
import json
import os
import socket
import subprocess
import time

PROGRAM = os.environ["PROGRAM"]
DELIVERIES = int(os.environ.get("DELIVERIES", 1000))
os.environ["FUELREC_DATA"] = "records"


def show_count(meter, count):
    with open("next", "w") as file:
        file.write(f"{count}\n")
    os.rename("next", meter)


def crew(*words):
    return subprocess.run([PROGRAM, *words], check=True, capture_output=True, text=True).stdout


def switch_on():
    """Starts the recorder, whose output is then closed. That mustn't stop it."""
    process = subprocess.Popen([PROGRAM, "record", "truck.json"], stdout=subprocess.PIPE)
    assert process.stdout.readline().startswith(b"Hose A")
    process.stdout.close()
    return process


def connect():
    caller = socket.socket(socket.AF_UNIX)
    caller.settimeout(60)
    caller.connect("records/socket")
    return caller


def send(line):
    with connect() as caller:
        caller.sendall(line + b"\n")
        return json.loads(caller.makefile("rb").readline())


def send_order(request, age_ms=0):
    uptime_ms = int(time.clock_gettime(time.CLOCK_BOOTTIME) * 1000)
    return send(json.dumps({"order": [request, uptime_ms - age_ms]}).encode())


def order(**request):
    reply = send_order(request)
    assert "done" in reply, reply


def row(summary, label):
    return next(line for line in summary.splitlines() if line.startswith(label)).split()[-1]


meter = {"rollover": 1_000_000, "liters_per_count": 1, "max_liters_per_minute": 100_000}
with open("truck.json", "w") as file:
    json.dump({f"hose_{name}": {"count_file": name, **meter} for name in "ab"}, file)
show_count("a", 999_000)
show_count("b", 0)

recorder = switch_on()
try:
    silent, halfway = connect(), connect()
    halfway.sendall(b'{"query":')
    for junk in [b"", b"\xff\xfe", b'{"order":[{"start":["A","two\\nlines"]},0]}', b"[" * 1_000_000]:
        assert "understand" in send(junk)["refused"]
    for age_ms in [10_001, 10**15, -(10**15)]:
        assert "held up" in send_order({"start": ["A", "N1"]}, age_ms)["refused"]
    with connect() as hasty:
        hasty.sendall(b'{"query":"status"}\n')

    for number in range(1, DELIVERIES + 1):
        order(start=["A", f"N{number}"])
        show_count("a", (999_000 + number * 100) % 1_000_000)
        order(finish="A")

    # The longest argument that Linux allows.
    crew("correct", "A-T1", "--liters", "99", "--reason", "x" * 131_071, "--by", "Ann")

    recorder.kill()
    recorder.wait()
    began = time.monotonic()
    recorder = switch_on()
    print(f"restarted with {DELIVERIES} tickets in {time.monotonic() - began:.2f} s")

    summary = crew("close", "--by", "Ann")
    assert row(summary, "Liters moved") == f"{DELIVERIES * 100}.0", summary[:1000]
    assert row(summary, "Ticketed") == f"{DELIVERIES * 100 - 1}.0"
    assert row(summary, "Unexplained") == "1.0"
    assert summary.count("\nA-T") == DELIVERIES + 1

    # The longest name, whose one letter comes last. Repeating it looks through every ticket.
    name = "." * 131_070 + "A"
    crew("assign", "A-D1", "N1", "--liters", "0.5", "--by", name)
    assert "already has" in send_order({"assign": ["A-D1", "N1", 0.5, name]})["refused"]

    # The recorder checks a receipt's form itself, whatever sent it.
    for tickets, density in [([], 0.8), (["A-T2", "A-T2"], 0.8), (["A-T2"], 802)]:
        draft = {"tickets": tickets, "density": density}
        assert "understand" in send_order({"receipt": [draft, "Ann"]})["refused"]
    draft = {"tickets": ["A-T2"], "density": 0.8}
    assert "visible letter" in send_order({"receipt": [draft, "."]})["refused"]

    # A receipt for each of many tickets, and then one for as many again.
    for number in range(2, DELIVERIES + 2):
        order(receipt=[{"tickets": [f"A-T{number}"], "density": 0.8}, "Ann"])
    for number in range(1, DELIVERIES + 1):
        order(start=["B", "N1"])
        show_count("b", number * 10 % 1_000_000)
        order(finish="B")

    began = time.monotonic()
    tickets = [f"B-T{number}" for number in range(DELIVERIES, 0, -1)]
    issued = crew("receipt", *tickets, "--density", "0.8", "--flight", "F" * 131_071, "--by", name)
    print(f"issued a receipt for {DELIVERIES} tickets in {time.monotonic() - began:.2f} s")
    assert issued.endswith(f" {DELIVERIES * 8} kg\n")
    assert [line.split()[0] for line in issued.splitlines()[4:-3]] == tickets[::-1]

    # The longest registration, which has to outlast the crash below.
    registration = "G" * 131_071
    order(start=["A", "N1"])
    assert "understand" in send_order({"rename": ["A", "N 2"]})["refused"]
    began = time.monotonic()
    renamed = crew("rename", "A", registration.lower())
    print(f"renamed a delivery in {time.monotonic() - began:.2f} s")
    assert f"fueling {registration}, 0.0 L so far" in renamed

    crew("correct", "B-T1", "--liters", "0", "--reason", "x", "--by", "Ann")
    recorder.kill()
    recorder.wait()
    assert crew("ticket", f"R{DELIVERIES + 1}").startswith(issued)
    assert f"R{DELIVERIES + 1} is out of date" in crew("status")
    assert crew("status").startswith(renamed)
finally:
    recorder.kill()
    recorder.wait()
