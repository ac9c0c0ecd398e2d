#!/usr/bin/env python3
"""Times the lists, and a start date, with many transfers under a large mapping.

It takes some minutes, so the gate leaves it out. README.md says how to run it.
"""
import os
import sys
import time
from concurrent.futures import ThreadPoolExecutor

sys.path.insert(0, os.path.join(os.path.dirname(__file__), "..", "test"))
from load import ADMIN, add_country, begin_day, call, hire, open_transfer, payroll, run, sign

EMPTY = {"fields": {}, "allowances": {}}


def timed(token, path):
    """Returns the reply, and the seconds that it took."""
    began = time.monotonic()
    reply = call(token, "GET", path)
    seconds = time.monotonic() - began
    print(f"  {path}: {seconds:.2f} s", flush=True)
    return reply, seconds


def time_to_settle(token, path):
    """A request that runs out of time leaves the rest of the day's moves for the next."""
    began = time.monotonic()
    for _ in range(10):
        try:
            call(token, "GET", path)
            break
        except AssertionError as refusal:
            assert ": 504 " in str(refusal), refusal
    seconds = time.monotonic() - began
    print(f"  the start date: {seconds:.2f} s", flush=True)
    return seconds


def workers_in(page):
    return [item["worker"] for item in page["items"]]


def add_headquarters(name):
    return call(ADMIN, "POST", "/accounts", {"name": name, "role": "headquarters"})["token"]


def schedule(source, destination, code, workers, details, date):
    paths = [open_transfer(source, worker, details, code, start_date=date) for worker in workers]
    with ThreadPoolExecutor(2) as pool:
        for token in source, destination:
            list(pool.map(lambda path: sign(token, path), paths))


def times_under_mapping(entries, tag, year, count=5000):
    names = [f"f{n}" for n in range(20)]
    fields = {name: {"sharing": "shareable"} for name in names}
    rules = {"number_format": "#####", "fields": fields, "allowances": {}}
    source, destination, third = (add_country(tag + letter, rules) for letter in "DFI")
    hq = add_headquarters(f"hq-{year}")
    hire(third, f"{tag}-THIRD", EMPTY)

    def set_table(size):
        table = {f"{n:08}": f"J{n:07}" for n in range(1, size + 1)}
        mapping = {"fields": {"f0": {"from": "f0", "values": table}}}
        call(destination, "PUT", f"/mappings/{tag}D", mapping)

    # The other entries make no difference to a version, and signing is quicker without them.
    set_table(2)
    details = {"fields": {name: "00000001" for name in names}, "allowances": {}}
    workers = [f"{tag}-W{n:05}" for n in range(count)]
    schedule(source, destination, f"{tag}F", workers, details, f"{year}-06-01")
    unsigned = open_transfer(source, f"{tag}-X", details, f"{tag}F")
    set_table(entries)

    june = f"from={year}-06-01&to={year}-06-30"
    times = []
    for token, path in (hq, "/stalled-transfers?days=0"), (source, f"/payroll?{june}&limit=1"):
        page, seconds = timed(token, path)
        assert workers_in(page) == [f"{tag}-X"]
        times.append(seconds)

    begin_day(f"{year}-06-01")
    times.append(time_to_settle(third, f"/files/{tag}-THIRD"))
    arrived = [item["worker"] for item in payroll(destination, june) if "local_number" in item]
    assert arrived == workers
    call(source, "POST", f"{unsigned}/cancel")
    return times


def large_mapping():
    small, large = times_under_mapping(2, "A", 9000), times_under_mapping(35_000, "B", 9001)
    assert all(slow <= 2 * quick for quick, slow in zip(small, large)), (small, large)


run(large_mapping)
