#!/usr/bin/env python3
"""Has the built truck list 10,000 owed files with the longest names, while other trucks come and go."""
import random, socket, subprocess, threading, time
from harness import ADDRESS, DEPOT, TRUCK, Radio, start, start_server

FILES = 10_000

names = [(f"{i // 2}".rjust(100, "t"), f"{i}".rjust(100, "n")) for i in range(FILES)]


def offer_every_file():
    """Each hello's session is its file's number. All but the first few are refused their bays."""
    radio = Radio()

    def hello(i):
        truck, name = names[i]
        radio.say_hello(i, 100 + i % 100, 0, truck, 1, name)

    deadline = time.monotonic() + 120
    for first in range(0, FILES, 100):
        unanswered = set(range(first, first + 100))
        while unanswered:
            assert time.monotonic() < deadline
            for i in unanswered:
                hello(i)
            while unanswered and (reply := radio.receive(0.2)):
                assert time.monotonic() < deadline
                i, kind, _ = reply
                if kind == b"t":
                    hello(i)
                elif kind in b"wn":
                    unanswered.discard(i)


def keep_uploading(bay, stop, codes):
    while not stop.is_set():
        with open(f"day{bay}.csv", "wb") as file:
            file.write(random.Random(len(codes)).randbytes(40_000))
        # Its name sorts among the others.
        name = f"{bay * 1000}x".rjust(100, "t")
        codes.append(subprocess.run([TRUCK, "send", file.name, "--depot", ADDRESS, "--truck", name,
                                     "--bay", str(bay), "--leaves-in", "1m"],
                                    stdout=subprocess.DEVNULL).returncode)


def list_during_uploads():
    stop, codes = threading.Event(), []
    uploaders = [threading.Thread(target=keep_uploading, args=(bay, stop, codes)) for bay in (1, 2, 3)]
    for uploader in uploaders:
        uploader.start()
    try:
        slowest = 0
        while len(codes) < 9:
            began = time.monotonic()
            result = subprocess.run([TRUCK, "owed", "--depot", ADDRESS], capture_output=True, text=True)
            slowest = max(slowest, time.monotonic() - began)
            rows = [tuple(line.split()[:2]) for line in result.stdout.splitlines()[1:]]
            assert result.returncode == 3 and slowest < 10
            assert sorted(row for row in rows if not row[1].startswith("day")) == sorted(names)
        print(f"the slowest listing took {slowest:.2f} s")
    finally:
        stop.set()
        for uploader in uploaders:
            uploader.join()
    assert set(codes) == {0}


def list_with_fleet():
    """The trucks that owe files are expected, and as many again that never called."""
    absent = [f"{i}".rjust(100, "a") for i in range(FILES // 2)]
    with open("fleet", "w") as file:
        file.write("\n".join([name for name, _ in names] + absent))
    result = subprocess.run([TRUCK, "owed", "--depot", ADDRESS, "--fleet", "fleet"],
                            capture_output=True, text=True)
    last_rows = [line.split() for line in result.stdout.splitlines()[1 + FILES:]]
    assert result.returncode == 3
    assert last_rows == [[name, *"----", "nothing", "received"] for name in sorted(absent)]


def stop_halfway_through_listing(server):
    link = socket.socket(socket.AF_INET, socket.SOCK_DGRAM)
    link.bind(("127.0.0.1", 0))
    link.settimeout(10)
    listing = start(TRUCK, "owed", "--depot", f"127.0.0.1:{link.getsockname()[1]}")
    for _ in range(FILES // 3 // 2):
        datagram, sender = link.recvfrom(2000)
        if sender != DEPOT:
            office = sender
        link.sendto(datagram, office if sender == DEPOT else DEPOT)

    server.terminate()
    assert server.wait(10) == 0
    assert listing.communicate(timeout=30)[0] == "" and listing.returncode == 1


server = start_server("--turn-ms", "10")
offer_every_file()
server.kill()
server.wait()

server = start_server()
list_during_uploads()
list_with_fleet()
written_off = subprocess.run([TRUCK, "write-off", "--depot", ADDRESS, "--truck", names[-1][0],
                              "--file", names[-1][1]], capture_output=True, text=True)
assert written_off.returncode == 0 and written_off.stdout == "wrote off 1\n"
stop_halfway_through_listing(server)
