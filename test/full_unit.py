#!/usr/bin/env python3
"""Fills the built server with the most traps that it takes, from many clients. Then it hauls one,
sets it again, retires it and renames another."""
import time
from concurrent.futures import ThreadPoolExecutor

from harness import QUIET_WATER, Client, Server

MAX_TRAPS = 10_000
CLIENTS = 100


def haul(chart, name):
    """Locates, releases and hauls a trap that was set at the origin, in 5 m of water."""
    chart.locate(name)
    chart.expect(f"ARM {name}", "OK")
    chart.expect(f"RELEASE {name}", "RELEASED ")
    chart.expect(f"HAUL {name}", "ERR still_rising")
    time.sleep(5)
    chart.expect("BOAT 0 0 0 0", "OK")
    return chart.expect(f"HAUL {name}", "OK")


def fill_the_seabed():
    def set_share(first):
        client = Client()
        for number in range(first, MAX_TRAPS, CLIENTS):
            client.expect(f"SET T{number:05} {number} 0 5", "OK")

    with Server("--data", "full"), ThreadPoolExecutor(CLIENTS) as pool:
        list(pool.map(set_share, range(CLIENTS)))

    with Server("--data", "full"):
        chart = Client()
        chart.expect("SET one-more 0 0 60", "ERR too_many_traps")
        names = []
        while count := int(chart.expect(" ".join(["TRAPS", *names[-1:]]), "OK ").split()[1]):
            names += [chart.read().split()[0] for _ in range(count)]
        assert names == [f"T{number:05}" for number in range(MAX_TRAPS)]


def haul_in_a_full_unit():
    with Server("--data", "full", *QUIET_WATER):
        chart = Client()
        assert haul(chart, "T00000") == "OK T00000 state=aboard settings=1"
        chart.expect("SET NEW 0 0 5", "ERR too_many_traps")
        chart.expect("SET T00000 0 0 5", "OK")
        assert haul(chart, "T00000") == "OK T00000 state=aboard settings=2"

        chart.expect("RETIRE T00001", "ERR not_aboard")
        chart.expect("RETIRE T00000", "OK")
        chart.expect("TRAP T00000", "ERR unknown_trap")
        chart.expect("LOG T00000", "ERR unknown_trap")
        chart.expect("SET NEW 0 0 5", "OK")
        chart.expect("SET T00000 0 0 5", "ERR too_many_traps")


def rename_in_a_full_unit():
    with Server("--data", "full"):
        chart = Client()
        for request in ["RENAME NEW A7", "RENAME A7 A17", f"RENAME T09999 {'Z' * 32}"]:
            assert chart.ask(request) == "OK"
        chart.expect("SET NEW 0 0 5", "ERR too_many_traps")
        chart.expect("SET A7 0 0 5", "ERR too_many_traps")


fill_the_seabed()
haul_in_a_full_unit()
rename_in_a_full_unit()
