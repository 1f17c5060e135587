#!/usr/bin/env python3
"""Sends words on a new connection while 1,000 others keep the built server busy."""
import multiprocessing
import resource
import selectors
import socket
import time
from contextlib import contextmanager, suppress

from harness import PORT, QUIET_WATER, Client, Server, locate_a7


def flood():
    deadline = time.monotonic() + 7
    selector = selectors.DefaultSelector()
    for _ in range(1_000):
        connection = socket.create_connection(("127.0.0.1", PORT))
        connection.sendall(b"TRAPS\n" * 5_000)
        selector.register(connection, selectors.EVENT_READ)
    while time.monotonic() < deadline:
        for key, _ in selector.select(0.1):
            with suppress(ConnectionError):
                if key.fileobj.recv(1 << 20):
                    continue
            selector.unregister(key.fileobj)


@contextmanager
def flooded_unit(data):
    """Gives a connection that has located and armed A7, and the flood, a second after it began."""
    with Server("--data", data, *QUIET_WATER):
        chart = locate_a7()
        for number in range(100):
            chart.expect(f"SET T{number} 0 0 5", "OK")
        chart.expect("ARM A7", "OK A7")
        over_the_trap = chart.boat_over("A7")
        flooder = multiprocessing.get_context("fork").Process(target=flood)
        flooder.start()
        try:
            time.sleep(1)
            yield chart, over_the_trap, flooder
        finally:
            flooder.join()
        assert flooder.exitcode == 0


def cross(chart, flooder, earlier, later):
    newcomer = Client()
    newcomer.send(earlier)
    time.sleep(1)
    assert chart.ask(later) in ["OK", "STALE"]
    assert newcomer.read() in ["OK", "OK A7", "STALE", "ERR too_many_clients"]
    flooder.join()
    time.sleep(1)


def send_an_old_position():
    with flooded_unit("boat") as (chart, over_the_trap, flooder):
        cross(chart, flooder, "BOAT 0 300 0 0", over_the_trap)
        chart.expect("ARM A7", "OK A7")
        chart.expect("RELEASE A7", ("ERR under_boat", "ERR boat_unknown"))


def send_an_old_arming():
    with flooded_unit("arm") as (chart, _, flooder):
        cross(chart, flooder, "ARM A7", "DISARM")
        chart.expect("RELEASE A7", "ERR not_armed")


def send_an_old_release():
    with flooded_unit("release") as (chart, _, _):
        newcomer = Client()
        newcomer.send("RELEASE A7")
        time.sleep(2)
        was_in_time = " state=set " not in chart.expect("TRAP A7", "OK A7 ")
        reply = newcomer.read()
        if not was_in_time:
            assert reply in ["ERR too_late", "ERR too_many_clients"], reply
            chart.expect("TRAP A7", "OK A7 state=set ")


_, most_files = resource.getrlimit(resource.RLIMIT_NOFILE)
resource.setrlimit(resource.RLIMIT_NOFILE, (most_files, most_files))
send_an_old_position()
send_an_old_arming()
send_an_old_release()
