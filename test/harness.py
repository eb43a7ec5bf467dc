"""What the scripts share: the built programs, and trucks that are played from PROTOCOL.md."""
import atexit, os, select, socket, struct, subprocess

PROGRAM = os.path.abspath(os.environ["PROGRAM"])
TRUCK = os.path.abspath(os.environ["BIN"] + "/truck")
DEPOT = ("127.0.0.1", int(os.environ.get("PORT", 7300)))
ADDRESS = "%s:%d" % DEPOT


def start(*command, stderr=None):
    """The process is killed when the script ends, if it's still running."""
    process = subprocess.Popen(command, stdout=subprocess.PIPE, stderr=stderr, text=True)
    atexit.register(process.kill)
    return process


def start_server(*options, stderr=None):
    """Returns once it's listening. Its folders are in the current one."""
    server = start(PROGRAM, "--listen", ADDRESS, "--data", "data", "--files", "files", *options,
                   stderr=stderr)
    assert server.stdout.readline().startswith("listening")
    return server


class Radio:
    """Any number of trucks on one socket, each with a session of its own."""

    def __init__(self):
        self.socket = socket.socket(socket.AF_INET, socket.SOCK_DGRAM)
        self.socket.setsockopt(socket.SOL_SOCKET, socket.SO_RCVBUF, 1 << 20)
        self.socket.connect(DEPOT)
        self.tokens = {}

    def send(self, session, body):
        self.socket.send(b"TDO1" + struct.pack(">QQ", session, self.tokens.get(session, 0)) + body)

    def say_hello(self, session, bay, leaves_in, truck, size, name="day.csv", sha256=bytes(32)):
        names = b"".join(bytes([len(text)]) + text.encode() for text in (truck, name))
        self.send(session, b"H" + struct.pack(">BII", bay, leaves_in, size) + sha256 + names)

    def receive(self, seconds):
        """Returns the next reply's session, kind and fields, or None. It keeps any new token."""
        if not select.select([self.socket], [], [], seconds)[0]:
            return None
        datagram = self.socket.recv(2000)
        session, kind, fields = int.from_bytes(datagram[4:12], "big"), datagram[12:13], datagram[13:]
        if kind == b"t":
            self.tokens[session] = int.from_bytes(fields, "big")
        return session, kind, fields
