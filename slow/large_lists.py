#!/usr/bin/env python3
"""Times the lists, and a start date, with many transfers under a large mapping or a full format.

It takes some minutes, so the gate leaves it out. README.md says how to run it.
"""
import os
import sys
import time
from concurrent.futures import ThreadPoolExecutor

sys.path.insert(0, os.path.join(os.path.dirname(__file__), "..", "test"))
from harness import (
    EMPTY_FILE, add_country, add_headquarters, begin_day, call, hire, open_transfer, payroll, run,
    schedule,
)


def timed(token, path):
    """Returns the reply, and the seconds that it took."""
    began = time.monotonic()
    reply = call(token, "GET", path)
    seconds = time.monotonic() - began
    print(f"  {path}: {seconds:.2f} s", flush=True)
    return reply, seconds


def time_to_settle(token, path):
    """A request that runs out of time leaves the rest of the day's moves for the next."""
    began = time.monotonic()
    for _ in range(10):
        try:
            call(token, "GET", path)
            break
        except AssertionError as refusal:
            assert ": 504 " in str(refusal), refusal
    seconds = time.monotonic() - began
    print(f"  the start date: {seconds:.2f} s", flush=True)
    return seconds


def workers_in(page):
    return [item["worker"] for item in page["items"]]


def times_under_mappings(entries, tag, year, count, mappings):
    """`count` workers are scheduled to go to that many destinations, each in turn."""
    names = [f"f{n}" for n in range(20)]
    fields = {name: {"sharing": "shareable"} for name in names}
    rules = {"number_format": "#####", "fields": fields, "allowances": {}}
    source, third = add_country(f"{tag}S", rules), add_country(f"{tag}T", rules)
    codes = [tag + letter for letter in "ABCDEFGH"[:mappings]]
    destinations = [add_country(code, rules) for code in codes]
    hq = add_headquarters(f"hq-{year}")
    hire(third, f"{tag}-THIRD", EMPTY_FILE)

    def set_tables(size):
        table = {f"{n:08}": f"J{n:07}" for n in range(1, size + 1)}
        for token in destinations:
            call(token, "PUT", f"/mappings/{tag}S", {"fields": {"f0": {"from": "f0", "values": table}}})

    # The other entries make no difference to a version, and signing is quicker without them.
    set_tables(2)
    details = {"fields": {name: "00000001" for name in names}, "allowances": {}}
    workers = [f"{tag}-W{n:05}" for n in range(count)]
    for n, worker in enumerate(workers):
        to = n % mappings
        schedule(source, destinations[to], codes[to], worker, details, f"{year}-06-01")
    unsigned = open_transfer(source, f"{tag}-X", details, codes[0])
    set_tables(entries)

    june = f"from={year}-06-01&to={year}-06-30"
    times = []
    for token, path in (hq, "/stalled-transfers?days=0"), (source, f"/payroll?{june}&limit=1"):
        page, seconds = timed(token, path)
        assert workers_in(page) == [f"{tag}-X"]
        times.append(seconds)

    begin_day(f"{year}-06-01")
    times.append(time_to_settle(third, f"/files/{tag}-THIRD"))
    paid = [item for token in destinations for item in payroll(token, june)]
    assert sorted(item["worker"] for item in paid if "local_number" in item) == workers
    call(source, "POST", f"{unsigned}/cancel")
    return times


def check_ratio(small, large):
    assert all(slow <= 2 * quick for quick, slow in zip(small, large)), (small, large)


def large_mapping():
    check_ratio(
        times_under_mappings(2, "A", 9000, count=5000, mappings=1),
        times_under_mappings(35_000, "B", 9001, count=5000, mappings=1),
    )


def several_large_mappings():
    check_ratio(
        times_under_mappings(2, "P", 9002, count=1000, mappings=8),
        times_under_mappings(35_000, "Q", 9003, count=1000, mappings=8),
    )


def nearly_full_format():
    rules = {"number_format": "F#####", "fields": {}, "allowances": {}}
    source, destination = add_country("DE", rules), add_country("FR", rules)
    hq = add_headquarters("hq")

    def enter(serials):
        with ThreadPoolExecutor(4) as pool:
            list(pool.map(lambda n: hire(destination, f"F{n}", EMPTY_FILE, n % 2, f"F{n:05}"), serials))

    def check_lists(workers, month, is_scheduled):
        unscheduled = ["X"] if is_scheduled else workers + ["X"]
        stalled, first = timed(hq, "/stalled-transfers?days=0&limit=1")
        assert workers_in(stalled) == unscheduled[:1]
        paid, second = timed(source, f"/payroll?from={month}-01&to={month}-30")
        assert workers_in(paid) == unscheduled[:100]
        listed, third = timed(source, "/transfers?state=open")
        assert workers_in(listed) == workers[:100]
        assert all(item["scheduled"] == is_scheduled for item in listed["items"])
        assert max(first, second, third) < 5

    enter(range(1, 99_501))
    workers = [f"W{n:03}" for n in range(150)]
    for worker in workers:
        schedule(source, destination, "FR", worker, EMPTY_FILE, "9004-06-01")
    unsigned = open_transfer(source, "X", EMPTY_FILE, "FR")
    enter([99_999])
    check_lists(workers, "9004-06", is_scheduled=True)

    begin_day("9004-06-01")
    for worker, number in ("W000", "F99501"), ("W149", "F99650"):
        assert timed(destination, f"/files/{worker}")[0]["local_number"] == number

    # Another series has its count at the start, and soon has no number left.
    call(source, "POST", f"{unsigned}/cancel")
    call(destination, "PUT", "/rulebook", {**rules, "number_format": "F####9"})
    workers = [f"V{n:03}" for n in range(150)]
    for worker in workers:
        schedule(source, destination, "FR", worker, EMPTY_FILE, "9004-07-01")
    enter(range(99_659, 99_999, 10))
    check_lists(workers, "9004-07", is_scheduled=False)


run(large_mapping, several_large_mappings, nearly_full_format)
