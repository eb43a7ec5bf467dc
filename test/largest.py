#!/usr/bin/env python3
"""Fills all 255 bays of the built server with trucks written from PROTOCOL.md, and then has the built
truck send the largest file. That's done twice, the second time with every truck on last call."""
import glob, hashlib, os, random, struct, subprocess, time
from harness import ADDRESS, TRUCK, Radio, start_server

rng = random.Random(1)


def fill_every_bay():
    """Each truck's session is its bay."""
    files = {bay: rng.randbytes(100 * 1024) for bay in range(1, 256)}
    radio, unfinished = Radio(), set(files)

    def hello(bay):
        radio.say_hello(bay, bay, bay * 60, f"t{bay}", len(files[bay]),
                        sha256=hashlib.sha256(files[bay]).digest())

    deadline, hello_at = time.monotonic() + 120, 0
    while unfinished:
        assert time.monotonic() < deadline
        if time.monotonic() > hello_at:
            hello_at = time.monotonic() + 2
            for bay in unfinished:
                hello(bay)
        if not (reply := radio.receive(0.1)):
            continue
        bay, kind, fields = reply
        if kind == b"t":
            hello(bay)
        elif kind == b"g":
            for slot, index in enumerate(struct.unpack(">32H", fields[11:])):
                radio.send(bay, b"C" + fields[:8] + bytes([slot]) + files[bay][index * 1024:][:1024])
        elif kind == b"r":
            radio.send(bay, b"A" + fields + b"\x01")
        elif kind == b"s":
            unfinished.discard(bay)

    for bay, contents in files.items():
        [path] = glob.glob(f"files/t{bay}_*")
        assert open(path, "rb").read() == contents
    table = subprocess.check_output([TRUCK, "bays", "--depot", ADDRESS], text=True)
    assert len(table.splitlines()) == 1 + 255


def send_file(size):
    contents = rng.randbytes(size)
    with open("large.bin", "wb") as file:
        file.write(contents)
    command = [TRUCK, "send", "large.bin", "--depot", ADDRESS, "--truck", "big", "--bay", "255"]
    return subprocess.run(command + ["--leaves-in", "2m"]).returncode, contents


def run_depot(folder, *options):
    """Returns the last calls that were logged."""
    os.mkdir(folder)
    os.chdir(folder)
    with open("log", "w") as log:
        server = start_server("--turn-ms", "20", *options, stderr=log)
    fill_every_bay()

    code, contents = send_file(16 << 20)
    [path] = glob.glob("files/big_*")
    assert code == 0 and open(path, "rb").read() == contents
    assert send_file((16 << 20) + 1)[0] == 1

    server.terminate()
    assert server.wait(10) == 0
    os.chdir("..")
    return [line for line in open(f"{folder}/log").read().splitlines() if "last call" in line]


assert run_depot("usual") == []
expected = [f"last call for day.csv from t{bay} in bay {bay}" for bay in range(1, 256)]
expected.append("last call for large.bin from big in bay 255")
assert sorted(run_depot("last_call", "--last-call", "5h")) == sorted(expected)
