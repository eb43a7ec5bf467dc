#!/usr/bin/env python3
"""Fills all 255 bays of the built server with trucks written from PROTOCOL.md, and then has the built
truck send the largest file. That's done twice, the second time with every truck on last call."""
import glob, hashlib, os, random, select, socket, struct, subprocess, time

port = int(os.environ["PORT"])
program = os.path.abspath(os.environ["PROGRAM"])
truck = os.path.abspath(os.environ["BIN"] + "/truck")
address = f"127.0.0.1:{port}"
rng = random.Random(1)


def fill_every_bay():
    """Each truck's session is its bay."""
    link = socket.socket(socket.AF_INET, socket.SOCK_DGRAM)
    link.setsockopt(socket.SOL_SOCKET, socket.SO_RCVBUF, 1 << 20)
    link.connect(("127.0.0.1", port))
    files = {bay: rng.randbytes(100 * 1024) for bay in range(1, 256)}
    tokens, unfinished = dict.fromkeys(files, 0), set(files)

    def send(bay, body):
        link.send(b"TDO1" + struct.pack(">QQ", bay, tokens[bay]) + body)

    def hello(bay):
        name = f"t{bay}".encode()
        send(bay, b"H" + struct.pack(">BII", bay, bay * 60, len(files[bay]))
             + hashlib.sha256(files[bay]).digest() + bytes([len(name)]) + name + b"\x07day.csv")

    deadline, hello_at = time.monotonic() + 120, 0
    while unfinished:
        assert time.monotonic() < deadline
        if time.monotonic() > hello_at:
            hello_at = time.monotonic() + 2
            for bay in unfinished:
                hello(bay)
        if not select.select([link], [], [], 0.1)[0]:
            continue
        datagram = link.recv(2000)
        bay, kind, body = int.from_bytes(datagram[4:12], "big"), datagram[12:13], datagram[13:]
        if kind == b"t":
            tokens[bay] = int.from_bytes(body, "big")
            hello(bay)
        elif kind == b"g":
            for slot, index in enumerate(struct.unpack(">32H", body[11:])):
                send(bay, b"C" + body[:8] + bytes([slot]) + files[bay][index * 1024:][:1024])
        elif kind == b"r":
            send(bay, b"A" + body + b"\x01")
        elif kind == b"s":
            unfinished.discard(bay)

    for bay, contents in files.items():
        [path] = glob.glob(f"files/t{bay}_*")
        assert open(path, "rb").read() == contents
    table = subprocess.check_output([truck, "bays", "--depot", address], text=True)
    assert len(table.splitlines()) == 1 + 255


def send_file(size):
    contents = rng.randbytes(size)
    with open("large.bin", "wb") as file:
        file.write(contents)
    command = [truck, "send", "large.bin", "--depot", address, "--truck", "big", "--bay", "255"]
    return subprocess.run(command + ["--leaves-in", "2m"]).returncode, contents


def run_depot(folder, *options):
    """Returns the last calls that were logged."""
    os.mkdir(folder)
    os.chdir(folder)
    with open("log", "w") as log:
        server = subprocess.Popen([program, "--listen", address, "--data", "data",
                                   "--files", "files", "--turn-ms", "20", *options],
                                  stdout=subprocess.PIPE, stderr=log, text=True)
    try:
        assert server.stdout.readline().startswith("listening")
        fill_every_bay()

        code, contents = send_file(16 << 20)
        [path] = glob.glob("files/big_*")
        assert code == 0 and open(path, "rb").read() == contents
        assert send_file((16 << 20) + 1)[0] == 1

        server.terminate()
        assert server.wait(10) == 0
    finally:
        server.kill()
        os.chdir("..")

    return [line for line in open(f"{folder}/log").read().splitlines() if "last call" in line]


assert run_depot("usual") == []
expected = [f"last call for day.csv from t{bay} in bay {bay}" for bay in range(1, 256)]
expected.append("last call for large.bin from big in bay 255")
assert sorted(run_depot("last_call", "--last-call", "5h")) == sorted(expected)
