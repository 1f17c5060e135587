#!/usr/bin/env python3
"""Sends words that the built server reads late or out of order, which depends on real sockets."""
import signal
import time

from harness import QUIET_WATER, Client, Server, locate_a7


def cross_words():
    with Server("--data", "crossed", *QUIET_WATER) as process:
        chart, helm = locate_a7(), Client()
        over_the_trap = chart.boat_over("A7")

        def cross(earlier, later, gap):
            if gap:
                process.send_signal(signal.SIGSTOP)
            for client, line in [(chart, "TRAP A7"), (helm, earlier), (chart, later)]:
                if gap:
                    time.sleep(gap)
                client.send(line)
            if gap:
                process.send_signal(signal.SIGCONT)
            for client in [chart, helm, chart]:
                assert client.read().split()[0] in ["OK", "STALE"]

        gaps = [0] * 40 + [0.2] * 3
        for gap in gaps:
            cross("ARM A7", "DISARM", gap)
            chart.expect("RELEASE A7", "ERR not_armed")

        time.sleep(0.6)
        for gap in gaps:
            cross("BOAT 0 300 0 0", over_the_trap, gap)
            chart.expect("ARM A7", "OK A7")
            chart.expect("RELEASE A7", ("ERR under_boat", "ERR boat_unknown"))


def release_to_a_paused_unit():
    with Server("--data", "paused", *QUIET_WATER) as process:
        chart = locate_a7()
        chart.expect("ARM A7", "OK A7")
        process.send_signal(signal.SIGSTOP)
        newcomer = Client()
        newcomer.send("RELEASE A7")
        time.sleep(4)
        process.send_signal(signal.SIGCONT)
        assert newcomer.read() == "ERR too_late"
        chart.expect("TRAP A7", "OK A7 state=set ")
        time.sleep(3)
        Client().expect("RELEASE A7", "RELEASED A7 ")


def connect_for_each_request():
    with Server("--data", "hurried", *QUIET_WATER):
        locate_a7()
        for request in ["BOAT 0 300 0 0"] * 5 + ["CURRENT 0 0", "ARM A7"]:
            time.sleep(0.6)
            Client().expect(request, "OK")

        # These leave the unit no time to see that no other client is waiting.
        deadline = time.monotonic() + 3
        while time.monotonic() < deadline:
            Client().expect("TRAP A7", "OK A7 state=set ")
        Client().expect("BOAT 0 300 0 0", "OK")
        Client().expect("RELEASE A7", "RELEASED A7 ")


cross_words()
connect_for_each_request()
release_to_a_paused_unit()
