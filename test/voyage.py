#!/usr/bin/env python3
"""Runs the built server on real sockets, with real waits: a release whose reply is lost, a
queued position, words that are taken back, and the largest arguments."""
import signal
import socket
import time

from harness import QUIET_WATER, Client, Server, locate_a7


def release_with_its_reply_lost():
    with Server(*QUIET_WATER):
        chart = Client()
        chart.expect("SET A7 0 0 60", "OK")
        chart.locate("A7")

    with Server("--call-loss", "0", "--reply-loss", "100"):
        chart = Client()
        for request in ["BOAT 0 300 0 0", "CURRENT 0.5 0", "ARM A7"]:
            chart.expect(request, "OK")
        chart.expect("RELEASE A7", "UNCONFIRMED A7 ")

    with Server(*QUIET_WATER):
        chart = Client()
        chart.expect("TRAP A7", "OK A7 state=unconfirmed ")
        chart.expect("BOAT 0 300 0 0", "OK")
        chart.expect("PING A7", "OK A7 state=released ")
        chart.expect("ARM A7", "ERR already_released")


def queue_a_position():
    """Only real sockets show that a queued line is noticed, and that a prompt one isn't mistaken."""
    with Server("--data", "queue") as process:
        chart = Client()
        chart.expect("SET FAR 9000 0 60", "OK")
        chart.expect("BOAT 0 0 0 0", "OK")
        chart.expect("PING FAR", "SILENT FAR")
        chart.expect("BOAT 0 0 0 0", "OK")

        chart.send("PING FAR")
        time.sleep(0.5)  # So that the next line isn't read along with that one.
        chart.expect("BOAT 0 0 0 0", "SILENT FAR")
        assert chart.read() == "STALE"
        chart.expect("PING FAR", "ERR boat_unknown")

        process.send_signal(signal.SIGSTOP)
        chart.send("BOAT 0 0 0 0")
        time.sleep(2.5)
        process.send_signal(signal.SIGCONT)
        assert chart.read() == "STALE"

        # A client that has finished sending still gets its replies.
        chart.send("BOAT 0 0 0 0\nSET NEAR 0 0 60")
        chart.socket.shutdown(socket.SHUT_WR)
        assert [chart.read(), chart.read(), chart.read()] == ["OK", "OK", ""]


def take_words_back():
    with Server("--data", "words", *QUIET_WATER):
        chart = Client()
        for request in ["SET A7 0 0 60", "SET FAR 9000 0 60"]:
            chart.expect(request, "OK")
        chart.locate("A7")

        # The longest line that's read, the shortest that isn't, and a far longer one.
        for size, reply in [(256, "bad_arguments"), (257, "line_too_long"), (60_000, "line_too_long")]:
            chart.expect("ARM A7", "OK")
            Client().expect("ARM ".ljust(size, "B"), f"ERR {reply}")
            chart.expect("RELEASE A7", "ERR not_armed")

        # The unit can't send these replies, so it never gets as far as the DISARM.
        chart.expect("ARM A7", "OK")
        leaver = Client()
        leaver.send("PING A7\nPING A7\nPING A7")
        time.sleep(0.2)  # So that the next line isn't read along with those.
        leaver.send("DISARM")
        leaver.stream.close()
        leaver.socket.close()
        time.sleep(4)
        chart.expect("RELEASE A7", "ERR not_armed")

        chart.expect("BOAT 0 300 0 0", "OK")
        chart.expect("ARM A7", "OK")
        chart.expect("PING FAR\nRELEASE A7", "SILENT FAR")
        assert chart.read() == "ERR too_late"
        chart.expect("PING FAR", "SILENT FAR")
        chart.expect("RELEASE A7", "RELEASED A7 ")


def leave_a_line_unfinished():
    """It goes by its first word, so a mistyped one doesn't disarm."""
    with Server("--data", "unfinished", *QUIET_WATER):
        chart = locate_a7()
        chart.expect("SET B7 0 0 5", "OK")
        chart.locate("B7")
        for name, word, reply in [("A7", b"DISARM", "ERR not_armed"), ("B7", b"disarm", "RELEASED B7 ")]:
            chart.expect(f"ARM {name}", "OK")
            leaver = Client()
            leaver.socket.sendall(word)
            leaver.socket.shutdown(socket.SHUT_WR)
            assert leaver.stream.read() == ""
            time.sleep(1)
            chart.expect(f"RELEASE {name}", reply)


def ping_at_the_limits():
    """The deepest trap, in a corner of the chart, with the longest name and the fastest current."""
    name, edge = "Z" * 32, 10_000_000
    with Server("--data", "limits", *QUIET_WATER):
        chart = Client()
        chart.expect(f"SET {name} {edge} {edge} 1000", "OK")
        chart.expect("CURRENT 20 20", "OK")
        chart.expect(f"BOAT {edge} {edge} 20 20", "OK")
        chart.expect(f"PING {name}", f"OK {name} state=set ")
        chart.expect(f"BUOY {name}", f"OK {name} east=100")
        chart.expect(f"ARM {name}", "OK")
        chart.expect(f"RELEASE {name}", "ERR position_uncertain")


release_with_its_reply_lost()
queue_a_position()
take_words_back()
leave_a_line_unfinished()
ping_at_the_limits()
