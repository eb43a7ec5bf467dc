#!/usr/bin/env python3
"""Fills all 255 bays of the built server with trucks that leave together, all but one for good."""
import subprocess, time
from harness import ADDRESS, TRUCK, Radio, start_server

STAY_SECONDS = 3
BAYS = set(range(1, 256))
STAYER = 255


def play_until_ten_seconds_after_departure():
    """The trucks send no chunks, and answer their roll calls until they leave. Each one's session is
    its bay."""
    radio, leaves, hello_at = Radio(), {}, 0
    while len(leaves) < 255 or time.monotonic() < max(leaves.values()) + 10:
        if time.monotonic() > hello_at:
            hello_at = time.monotonic() + 1
            for bay in BAYS - leaves.keys():
                radio.say_hello(bay, bay, STAY_SECONDS, f"t{bay}", 2 << 20)
        if not (reply := radio.receive(0.05)):
            continue
        bay, kind, fields = reply
        if kind == b"w":
            leaves.setdefault(bay, time.monotonic() + STAY_SECONDS)
        elif kind == b"r" and (bay == STAYER or time.monotonic() < leaves.get(bay, 0)):
            radio.send(bay, b"A" + fields + b"\x00")


start_server()
play_until_ten_seconds_after_departure()
owed = subprocess.run([TRUCK, "owed", "--depot", ADDRESS],
                      stdout=subprocess.PIPE, text=True).stdout.splitlines()[1:]
assert [row.split()[0] for row in owed if row.endswith("in line")] == [f"t{STAYER}"]
assert sum(row.endswith("left unfinished") for row in owed) == 254
