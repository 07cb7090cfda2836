#!/usr/bin/env python3
"""Runs the built recorder on count files that a simulated disk can't stand in for."""
import contextlib
import json
import os
import subprocess
import tempfile
import threading
import time

PROGRAM = os.path.abspath(os.environ["PROGRAM"])
TOP = os.getcwd()
os.environ["FUELREC_DATA"] = "records"


def show_count(meter, count):
    with open("next", "w") as file:
        file.write(f"{count}\n")
    os.rename("next", meter)


def crew(*words):
    result = subprocess.run([PROGRAM, *words], capture_output=True, text=True)
    assert result.returncode == 0, result
    return result.stdout


@contextlib.contextmanager
def new_recorder():
    os.chdir(tempfile.mkdtemp(dir=TOP))
    meter = {"rollover": 1_000_000, "liters_per_count": 0.1, "max_liters_per_minute": 200}
    with open("truck.json", "w") as file:
        json.dump({f"hose_{name}": {"count_file": name, **meter} for name in "ab"}, file)
    show_count("a", 1000)
    show_count("b", 0)

    recorder = subprocess.Popen([PROGRAM, "record", "truck.json"], stdout=subprocess.PIPE)
    try:
        assert recorder.stdout.readline().startswith(b"Hose A")
        yield recorder
    finally:
        recorder.kill()
        recorder.wait()


@contextlib.contextmanager
def bridge(step):
    """Takes the step every 10 ms."""
    done = threading.Event()

    def run():
        while not done.wait(0.01):
            step()

    thread = threading.Thread(target=run)
    thread.start()
    try:
        yield
    finally:
        done.set()
        thread.join()


def stop_during(recorder, *order, count_b):
    """Makes A's file a pipe that takes 0.2 seconds, and stops the recorder as the order reads it."""
    asked, answered = threading.Event(), threading.Event()

    def answer():
        with contextlib.suppress(OSError):  # Nobody is reading.
            with open(os.open("a", os.O_WRONLY | os.O_NONBLOCK), "w") as pipe:
                asked.set()
                time.sleep(0.2)
                pipe.write("1000\n")
            answered.set()

    os.mkfifo("pipe")
    os.rename("pipe", "a")
    with bridge(answer):
        assert answered.wait(30)
        asked.clear()
        time.sleep(0.05)
        show_count("b", count_b)
        caller = subprocess.Popen([PROGRAM, *order], stdout=subprocess.PIPE, stderr=subprocess.PIPE)
        assert asked.wait(30)
        recorder.terminate()
        assert recorder.wait(10) == 0
        caller.communicate()


with new_recorder() as recorder:
    crew("start", "B", "N1")
    show_count("b", 50)
    assert "5.0 L so far" in crew("status")
    stop_during(recorder, "finish", "B", count_b=100)
    if "fueling N1" not in crew("status"):
        issued = crew("ticket", "B-T1")
        assert issued.endswith(" 10.0 L\n") and "Warning" not in issued, issued

with new_recorder() as recorder:
    stop_during(recorder, "close", "--by", "Ann", count_b=0)
    assert "unreadable" not in crew("summary", "1")

rewrite_times = []


def rewrite_in_place():
    began = time.monotonic()
    with open("a", "w") as file:
        time.sleep(0.001)
        file.write("1000\n")
    rewrite_times.append(time.monotonic() - began)


with new_recorder(), bridge(rewrite_in_place):
    replies = [
        subprocess.run([PROGRAM, *order], capture_output=True, text=True)
        for order in [("start", "A", "N1"), ("finish", "A")] * int(os.environ.get("DELIVERIES", 100))
    ]

# A busy machine can hold the bridge up for so long that its meter really is unreadable.
faulty = [reply for reply in replies if reply.returncode != 0 or "Warning" in reply.stdout]
assert not faulty or max(rewrite_times) >= 0.2, (len(faulty), faulty[0])
