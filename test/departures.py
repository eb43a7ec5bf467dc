#!/usr/bin/env python3
"""Fills all 255 bays of the built server with trucks that leave together, all but one for good."""
import os, select, socket, struct, subprocess, time

port = int(os.environ["PORT"])
address = f"127.0.0.1:{port}"
STAY_SECONDS = 3
STAYER = 255

link = socket.socket(socket.AF_INET, socket.SOCK_DGRAM)
link.setsockopt(socket.SOL_SOCKET, socket.SO_RCVBUF, 1 << 20)
link.connect(("127.0.0.1", port))
tokens = dict.fromkeys(range(1, 256), 0)


def send(bay, body):
    """Each truck's session is its bay."""
    link.send(b"TDO1" + struct.pack(">QQ", bay, tokens[bay]) + body)


def hello(bay):
    name = f"t{bay}".encode()
    send(bay, b"H" + struct.pack(">BII", bay, STAY_SECONDS, 2 << 20) + bytes(32)
         + bytes([len(name)]) + name + b"\x07day.csv")


def play_until_ten_seconds_after_departure():
    """The trucks send no chunks, and answer their roll calls until they leave."""
    leaves, hello_at = {}, 0
    while len(leaves) < 255 or time.monotonic() < max(leaves.values()) + 10:
        if time.monotonic() > hello_at:
            hello_at = time.monotonic() + 1
            for bay in tokens.keys() - leaves.keys():
                hello(bay)
        if not select.select([link], [], [], 0.05)[0]:
            continue
        datagram = link.recv(2000)
        bay, kind, body = int.from_bytes(datagram[4:12], "big"), datagram[12:13], datagram[13:]
        if kind == b"t":
            tokens[bay] = int.from_bytes(body, "big")
        elif kind == b"w":
            leaves.setdefault(bay, time.monotonic() + STAY_SECONDS)
        elif kind == b"r" and (bay == STAYER or time.monotonic() < leaves.get(bay, 0)):
            send(bay, b"A" + body + b"\x00")


server = subprocess.Popen([os.environ["PROGRAM"], "--listen", address, "--data", "data",
                           "--files", "files"], stdout=subprocess.PIPE, text=True)
try:
    assert server.stdout.readline().startswith("listening")
    play_until_ten_seconds_after_departure()
    owed = subprocess.run([os.environ["BIN"] + "/truck", "owed", "--depot", address],
                          stdout=subprocess.PIPE, text=True).stdout.splitlines()[1:]
    assert [row.split()[0] for row in owed if row.endswith("in line")] == [f"t{STAYER}"]
    assert sum(row.endswith("left unfinished") for row in owed) == 254
finally:
    server.kill()
