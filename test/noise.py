#!/usr/bin/env python3
"""Sends one-byte datagrams to the built server without pause, while the built truck uploads a file.

A simulated clock stands still while the server works, so only the real one shows what happens when
a datagram arrives in the last instant of a turn.
"""
import glob, random, socket, time
from harness import ADDRESS, DEPOT, TRUCK, start, start_server

rng = random.Random(1)


def start_truck(name, size):
    contents = rng.randbytes(size)
    with open(name, "wb") as file:
        file.write(contents)
    return contents, start(TRUCK, "send", name, "--depot", ADDRESS,
                           "--truck", "t1", "--bay", "1", "--leaves-in", "2m")


def make_noise(server, seconds):
    """Goes on for that long, or until the server exits."""
    end = time.monotonic() + seconds
    with socket.socket(socket.AF_INET, socket.SOCK_DGRAM) as noise:
        while time.monotonic() < end and server.poll() is None:
            for _ in range(1000):
                noise.sendto(b"x", DEPOT)


def upload_through_noise(name, size, *options):
    server = start_server(*options)
    contents, truck = start_truck(name, size)
    make_noise(server, 5)
    assert server.poll() is None, "the server quit"
    assert truck.wait(120) == 0
    [path] = glob.glob(f"files/t1_*_{name}")
    assert open(path, "rb").read() == contents

    _, truck = start_truck(name, size)
    make_noise(server, 1)
    server.terminate()
    make_noise(server, 5)
    assert server.poll() == 0, "the server didn't stop during the noise"
    truck.kill()


upload_through_noise("usual", 2_000_000)
upload_through_noise("short-turns", 16 << 20, "--turn-ms", "10")
