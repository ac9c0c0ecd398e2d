#!/usr/bin/env python3
"""Times the lists, and a start date, with many transfers under a large mapping or a full format.

It takes some minutes, so the gate leaves it out. README.md says how to run it.
"""
import os
import sys
import time
from collections import defaultdict
from concurrent.futures import ThreadPoolExecutor
from itertools import cycle, islice

sys.path.insert(0, os.path.join(os.path.dirname(__file__), "..", "test"))
from harness import (
    EMPTY_FILE, add_country, add_headquarters, begin_day, call, hire, open_transfer, payroll, run,
    schedule,
)

SMALL, LARGE = 2, 35_000  # entries in a mapping's table
LIST_ROUNDS = 9


def timed(token, path):
    """Returns the reply, and the seconds that it took."""
    began = time.monotonic()
    reply = call(token, "GET", path)
    seconds = time.monotonic() - began
    print(f"  {path}: {seconds:.2f} s", flush=True)
    return reply, seconds


def best_timed(token, path):
    return min((timed(token, path) for _ in range(3)), key=lambda timing: timing[1])


def time_to_settle(token, path):
    """A request that runs out of time leaves the rest of the day's moves for the next."""
    began = time.monotonic()
    for _ in range(10):
        try:
            call(token, "GET", path)
            break
        except AssertionError as refusal:
            assert ": 504 " in str(refusal), refusal
    seconds = time.monotonic() - began
    print(f"  the start date: {seconds:.2f} s", flush=True)
    return seconds


def june(year):
    return f"from={year}-06-01&to={year}-06-30"


def workers_in(page):
    return [item["worker"] for item in page["items"]]


class Company:
    """A source, and destinations whose mappings each have one table of values."""

    def __init__(self, tag, mappings):
        names = [f"f{n}" for n in range(20)]
        fields = {name: {"sharing": "shareable"} for name in names}
        rules = {"number_format": "#####", "fields": fields, "allowances": {}}
        self.tag = tag
        self.details = {"fields": {name: "00000001" for name in names}, "allowances": {}}
        self.source, self.third = add_country(f"{tag}S", rules), add_country(f"{tag}T", rules)
        self.destinations = {tag + to: add_country(tag + to, rules) for to in "ABCDEFGH"[:mappings]}
        self.hq = add_headquarters(f"hq-{tag.lower()}")
        self.years = {}  # in which each worker moves
        hire(self.third, f"{tag}-THIRD", EMPTY_FILE)

    def set_tables(self, size):
        table = {f"{n:08}": f"J{n:07}" for n in range(1, size + 1)}
        mapping = {"fields": {"f0": {"from": "f0", "values": table}}}
        for token in self.destinations.values():
            call(token, "PUT", f"/mappings/{self.tag}S", mapping)

    def schedule_workers(self, count, year):
        """They go to each destination in turn, on 1 June."""
        # The other entries make no difference to a version, and signing is quicker without them.
        self.set_tables(SMALL)
        for code, destination in islice(cycle(self.destinations.items()), count):
            worker = f"{self.tag}-W{len(self.years):05}"
            schedule(self.source, destination, code, worker, self.details, f"{year}-06-01")
            self.years[worker] = year

    def time_lists(self, year, times):
        """Each list has to get past all the scheduled workers, to find the one who stays."""
        unsigned = open_transfer(self.source, f"{self.tag}-X", self.details, f"{self.tag}A")
        lists = [
            ("the stalled list", self.hq, "/stalled-transfers?days=0"),
            ("the payroll list", self.source, f"/payroll?{june(year)}&limit=1"),
        ]
        for size in [SMALL, LARGE] * LIST_ROUNDS:
            self.set_tables(size)
            for job, token, path in lists:
                page, seconds = timed(token, path)
                assert workers_in(page) == [f"{self.tag}-X"]
                times[job][size].append(seconds)
        call(self.source, "POST", f"{unsigned}/cancel")

    def time_start_date(self, year, size):
        self.set_tables(size)
        begin_day(f"{year}-06-01")
        seconds = time_to_settle(self.third, f"/files/{self.tag}-THIRD")
        paid = [item for token in self.destinations.values() for item in payroll(token, june(year))]
        moved = [worker for worker, starts_in in self.years.items() if starts_in <= year]
        assert sorted(item["worker"] for item in paid if "local_number" in item) == moved
        return seconds


def compare_tables(tag, first_year, count, mappings, start_date_rounds):
    """No job may take more than twice as long under the large tables as under the small ones.

    A shared machine's speed can change by two or three times in a few minutes. So each job is timed
    under both sizes in turn, with no set-up in between, and its best times are compared. The lists
    are timed on the same rows, but a start date only comes once, so each has its own transfers.
    """
    company = Company(tag, mappings)
    times = defaultdict(lambda: {SMALL: [], LARGE: []})
    sizes = dict(enumerate([SMALL, LARGE] * start_date_rounds, first_year))
    for year in sizes:
        company.schedule_workers(count, year)
        if year == first_year:
            company.time_lists(year, times)
    for year, size in sizes.items():
        times["the start date"][size].append(company.time_start_date(year, size))

    best = {job: (min(by_size[SMALL]), min(by_size[LARGE])) for job, by_size in times.items()}
    for job, (quick, slow) in best.items():
        print(f"  {job}, at best: {quick:.2f} s and {slow:.2f} s, or {slow / quick:.2f} times")
    assert all(slow <= 2 * quick for quick, slow in best.values()), best


def large_mapping():
    compare_tables("A", 9000, count=5000, mappings=1, start_date_rounds=1)


def several_large_mappings():
    # With fewer transfers, a start date is short enough for one pause to matter.
    compare_tables("P", 9010, count=1000, mappings=8, start_date_rounds=3)


def nearly_full_format():
    rules = {"number_format": "F#####", "fields": {}, "allowances": {}}
    source, destination = add_country("DE", rules), add_country("FR", rules)
    hq = add_headquarters("hq")

    def enter(serials):
        with ThreadPoolExecutor(4) as pool:
            list(pool.map(lambda n: hire(destination, f"F{n}", EMPTY_FILE, n % 2, f"F{n:05}"), serials))

    def check_lists(workers, month, is_scheduled):
        unscheduled = ["X"] if is_scheduled else workers + ["X"]
        stalled, first = best_timed(hq, "/stalled-transfers?days=0&limit=1")
        assert workers_in(stalled) == unscheduled[:1]
        paid, second = best_timed(source, f"/payroll?from={month}-01&to={month}-30")
        assert workers_in(paid) == unscheduled[:100]
        listed, third = best_timed(source, "/transfers?state=open")
        assert workers_in(listed) == workers[:100]
        assert all(item["scheduled"] == is_scheduled for item in listed["items"])
        assert max(first, second, third) < 5

    enter(range(1, 99_501))
    workers = [f"W{n:03}" for n in range(150)]
    for worker in workers:
        schedule(source, destination, "FR", worker, EMPTY_FILE, "9020-06-01")
    unsigned = open_transfer(source, "X", EMPTY_FILE, "FR")
    enter([99_999])
    check_lists(workers, "9020-06", is_scheduled=True)

    begin_day("9020-06-01")
    for worker, number in ("W000", "F99501"), ("W149", "F99650"):
        assert timed(destination, f"/files/{worker}")[0]["local_number"] == number

    # Another series has its count at the start, and soon has no number left.
    call(source, "POST", f"{unsigned}/cancel")
    call(destination, "PUT", "/rulebook", {**rules, "number_format": "F####9"})
    workers = [f"V{n:03}" for n in range(150)]
    for worker in workers:
        schedule(source, destination, "FR", worker, EMPTY_FILE, "9020-07-01")
    enter(range(99_659, 99_999, 10))
    check_lists(workers, "9020-07", is_scheduled=False)


run(large_mapping, several_large_mappings, nearly_full_format)
