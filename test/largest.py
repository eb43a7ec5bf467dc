#!/usr/bin/env python3
"""Fills all 255 bays of the built server with trucks written from PROTOCOL.md, and then has the built
truck send the largest file."""
import glob, hashlib, os, random, select, socket, struct, subprocess, time

port = int(os.environ["PORT"])
truck = os.environ["BIN"] + "/truck"
address = f"127.0.0.1:{port}"
rng = random.Random(1)


def fill_every_bay():
    """Each truck's session is its bay."""
    link = socket.socket(socket.AF_INET, socket.SOCK_DGRAM)
    link.setsockopt(socket.SOL_SOCKET, socket.SO_RCVBUF, 1 << 20)
    link.connect(("127.0.0.1", port))
    files = {bay: rng.randbytes(100 * 1024) for bay in range(1, 256)}
    tokens, unfinished = dict.fromkeys(files, 0), set(files)

    def send(bay, body):
        link.send(b"TDO1" + struct.pack(">QQ", bay, tokens[bay]) + body)

    def hello(bay):
        name = f"t{bay}".encode()
        send(bay, b"H" + struct.pack(">BII", bay, bay * 60, len(files[bay]))
             + hashlib.sha256(files[bay]).digest() + bytes([len(name)]) + name + b"\x07day.csv")

    deadline, hello_at = time.monotonic() + 120, 0
    while unfinished:
        assert time.monotonic() < deadline
        if time.monotonic() > hello_at:
            hello_at = time.monotonic() + 2
            for bay in unfinished:
                hello(bay)
        if not select.select([link], [], [], 0.1)[0]:
            continue
        datagram = link.recv(2000)
        bay, kind, body = int.from_bytes(datagram[4:12], "big"), datagram[12:13], datagram[13:]
        if kind == b"t":
            tokens[bay] = int.from_bytes(body, "big")
            hello(bay)
        elif kind == b"g":
            for slot, index in enumerate(struct.unpack(">32H", body[11:])):
                send(bay, b"C" + body[:8] + bytes([slot]) + files[bay][index * 1024:][:1024])
        elif kind == b"r":
            send(bay, b"A" + body + b"\x01")
        elif kind == b"s":
            unfinished.discard(bay)

    for bay, contents in files.items():
        [path] = glob.glob(f"files/t{bay}_*")
        assert open(path, "rb").read() == contents
    table = subprocess.check_output([truck, "bays", "--depot", address], text=True)
    assert len(table.splitlines()) == 1 + 255


def send_file(size):
    contents = rng.randbytes(size)
    with open("large.bin", "wb") as file:
        file.write(contents)
    command = [truck, "send", "large.bin", "--depot", address, "--truck", "big", "--bay", "255"]
    return subprocess.run(command + ["--leaves-in", "2m"]).returncode, contents


server = subprocess.Popen([os.environ["PROGRAM"], "--listen", address, "--data", "data", "--files",
                           "files", "--turn-ms", "20"], stdout=subprocess.PIPE, text=True)
try:
    assert server.stdout.readline().startswith("listening")
    fill_every_bay()

    code, contents = send_file(16 << 20)
    [path] = glob.glob("files/big_*")
    assert code == 0 and open(path, "rb").read() == contents
    assert send_file((16 << 20) + 1)[0] == 1

    server.terminate()
    assert server.wait(10) == 0
finally:
    server.kill()
