"""Starts the built server and talks to it, for the scripts in this folder."""
import os
import socket
import subprocess

PORT = int(os.environ["PORT"])
QUIET_WATER = ["--call-loss", "0", "--reply-loss", "0"]


class Server:
    def __init__(self, *flags, port=PORT):
        self.command = [os.environ["PROGRAM"], "--listen", f"127.0.0.1:{port}", *flags]

    def __enter__(self):
        self.process = subprocess.Popen(self.command, stdout=subprocess.PIPE, text=True)
        assert self.process.stdout.readline().startswith("listening on ")
        return self.process

    def __exit__(self, *_):
        self.process.terminate()
        assert self.process.wait(20) == 0


class Client:
    def __init__(self):
        self.socket = socket.create_connection(("127.0.0.1", PORT), timeout=60)
        self.socket.setsockopt(socket.IPPROTO_TCP, socket.TCP_NODELAY, 1)
        self.stream = self.socket.makefile("r")

    def read(self):
        return self.stream.readline().rstrip("\n")

    def send(self, request):
        self.socket.sendall(f"{request}\n".encode())

    def ask(self, request):
        self.send(request)
        return self.read()

    def expect(self, request, start):
        reply = self.ask(request)
        assert reply.startswith(start), (request, reply)
        return reply

    def locate(self, name):
        """Pings a trap near the origin from three sides, and stands off in slack water."""
        self.expect("CURRENT 0 0", "OK")
        for place in ["-200 0", "200 0", "0 200"]:
            self.expect(f"BOAT {place} 0 0", "OK")
            self.expect(f"PING {name}", f"OK {name} state=set ")
        self.expect("BOAT 0 300 0 0", "OK")

    def boat_over(self, name):
        """Returns the BOAT that stops at the point where the chart shows this trap."""
        fields = dict(word.split("=") for word in self.expect(f"TRAP {name}", "OK").split()[2:])
        return f"BOAT {fields['east']} {fields['north']} 0 0"


def locate_a7():
    """Returns the connection that set and located it."""
    chart = Client()
    chart.expect("SET A7 0 0 5", "OK")
    chart.locate("A7")
    return chart
