#!/usr/bin/env python3
"""Runs the built server and six built trucks through a relay that plays bad radios.

Bays 1 and 2 drown each other, bay 4 drowns bay 3, and bay 6 loses half even when it's alone.
"""
import glob, os, random, select, socket, subprocess, tempfile
from harness import ADDRESS, DEPOT, TRUCK, start, start_server

DROWNS = {(1, 2), (2, 1), (4, 3)}
WEAK = {6: 0.5}
RETEST = 2

rng = random.Random(1)


def upload_day(size):
    """Uploads a file from each bay. Returns each round's mark and bays."""
    air = socket.socket(socket.AF_INET, socket.SOCK_DGRAM)
    air.setsockopt(socket.SOL_SOCKET, socket.SO_RCVBUF, 1 << 20)
    air.bind(("127.0.0.1", 0))
    files = {bay: rng.randbytes(size) for bay in range(1, 7)}
    trucks = []
    for bay, contents in files.items():
        with open(f"day{bay}.csv", "wb") as file:
            file.write(contents)
        trucks.append(start(TRUCK, "send", file.name, "--truck", f"t{bay}", "--bay", str(bay),
                            "--depot", f"127.0.0.1:{air.getsockname()[1]}",
                            "--leaves-in", f"{90 + bay * 5}s"))

    addresses, bays, rounds = {}, {}, {}
    while any(process.poll() is None for process in trucks):
        if not select.select([air], [], [], 0.1)[0]:
            continue
        datagram, sender = air.recvfrom(2000)
        session = datagram[4:12]
        if sender == DEPOT:
            if session in addresses:
                if datagram[12:13] == b"g":
                    rounds.setdefault(datagram[13:21], (datagram[21], set()))[1].add(bays[session])
                air.sendto(datagram, addresses[session])
            continue
        if datagram[20:21] == b"H":
            addresses[session], bays[session] = sender, datagram[21]
        if datagram[20:21] == b"C":
            bay, senders = bays[session], rounds[datagram[21:29]][1]
            is_drowned = any((other, bay) in DROWNS for other in senders)
            if rng.random() < (0.9 if is_drowned else WEAK.get(bay, 0.02)):
                continue
        air.sendto(datagram, DEPOT)

    assert all(process.returncode == 0 for process in trucks)
    for bay, contents in files.items():
        assert any(open(path, "rb").read() == contents for path in glob.glob(f"files/t{bay}_*"))
    return list(rounds.values())


with tempfile.TemporaryDirectory() as folder:
    os.chdir(folder)
    server = start_server()
    first_day = upload_day(2_500_000)
    table = subprocess.check_output([TRUCK, "bays", "--depot", ADDRESS], text=True)
    print(table, end="")
    rows = {int(line.split()[0]): line for line in table.splitlines()[1:]}
    for bay, other in [(1, 2), (2, 1), (3, 4), (4, 3)]:
        assert f"conflicts with {other}" in rows[bay]
    assert "conflicts" not in rows[5] + rows[6] and "weak by itself" in rows[6]

    second_day = upload_day(300_000)
    for mark, bays in second_day:
        assert mark == RETEST or not any(a in bays and b in bays for a, b in DROWNS)
    assert any(len(bays) > 1 for _, bays in second_day)
    print(f"{len(first_day)} rounds on the first day, and {len(second_day)} on the second")

    server.terminate()
    assert server.wait(10) == 0
