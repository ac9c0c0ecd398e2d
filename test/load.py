#!/usr/bin/env python3
"""Runs two copies of the built server on one database, with the largest inputs and with races."""
from concurrent.futures import ThreadPoolExecutor

from harness import (
    EMPTY_FILE, add_country, add_headquarters, begin_day, call, correct, edit_file, hire,
    open_transfer, payroll, run, schedule, sign,
)


def largest_inputs():
    names = [f"f{n:063}" for n in range(200)]
    codes = [f"A{n:063}" for n in range(500)]
    formats = [f"{n:063}#" for n in range(50)]

    def rules(field):
        return {
            "number_format": "#" * 64,
            "fields": {name: field for name in names},
            "allowances": {code: "t" * 200 for code in codes},
        }

    plain = rules({"sharing": "shareable", "required": True})
    source, destination = add_country("AA", plain), add_country("BB", plain)
    table = {"a" * 1000: "b" * 1000, "c" * 1000: "d" * 1000}
    call(destination, "PUT", "/mappings/AA", {
        "fields": {name: {"from": name, "values": table} for name in names},
        "allowances": {code: {"to": code, "rate": 1} for code in codes},
    })
    details = {
        "fields": {name: "a" * 1000 for name in names},
        "allowances": {code: 10**12 for code in codes},
    }
    paths = [open_transfer(source, f"BIG{n}", details, "BB") for n in range(26)]
    sign(source, paths[0])
    sign(destination, paths[0])
    moved = call(destination, "GET", "/files/BIG0")["details"]
    assert moved == {**details, "fields": {name: "b" * 1000 for name in names}}
    assert hire(destination, "ENTERED", details, number="8" * 64) == "8" * 64
    assert correct(destination, "ENTERED", details, "9" * 64) == "9" * 64

    for name in names:
        call(destination, "PUT", f"{paths[1]}/fields/{name}", {"action": "supply", "value": "e" * 1000})
    call(source, "PUT", f"{paths[1]}/allowances/{codes[0]}", {"action": "drop"})
    edit_file(source, "BIG1", {**details, "fields": {name: "c" * 1000 for name in names}})
    assert call(destination, "GET", paths[1])["blockers"]["unfit_fields"] == names

    for token in source, destination:
        call(token, "PUT", "/rulebook", rules({"sharing": "shareable", "formats": formats}))
    assert len(call(source, "GET", "/countries/BB/catalog")["fields"]) == 200
    page = call(add_headquarters("hq"), "GET", "/stalled-transfers?days=0")
    assert [item["blockers"]["unfit_fields"] for item in page["items"]] == [200] * 25
    assert not any(item["blockers"]["out_of_numbers"] for item in page["items"])


def races():
    rules = {"number_format": "###", "fields": {}, "allowances": {}}
    source, destination = add_country("DE", rules), add_country("FR", rules)
    with ThreadPoolExecutor(8) as pool:
        paths = pool.map(lambda n: open_transfer(source, f"W{n}", EMPTY_FILE, "FR", n % 2), range(100))
        sides = list(enumerate([source, destination]))
        sign_offs = [(token, path, copy) for path in paths for copy, token in sides]
        list(pool.map(lambda arguments: sign(*arguments), sign_offs))

    for token, standing in (source, "former"), (destination, "home"):
        files = call(token, "GET", f"/files?standing={standing}")["items"]
        assert sorted(file["local_number"] for file in files) == [f"{n:03}" for n in range(1, 101)]

    # Both copies start a new series at once, whose first 100 numbers are taken.
    call(source, "PUT", "/rulebook", {**rules, "number_format": "X####"})
    assert [hire(source, f"X{n}", EMPTY_FILE) for n in range(100)][-1] == "X0100"
    call(source, "PUT", "/rulebook", {**rules, "number_format": "X0###"})
    with ThreadPoolExecutor(8) as pool:
        numbers = pool.map(lambda n: hire(source, f"Y{n}", EMPTY_FILE, n % 2), range(8))
    assert sorted(numbers) == [f"X0{n}" for n in range(101, 109)]


def contested_numbers():
    token = add_country("IT", {"number_format": "###", "fields": {}, "allowances": {}})
    for n in range(4):
        hire(token, f"C{n}", EMPTY_FILE)

    def gets(number, n):
        save, worker = (correct, f"C{n}") if n < 4 else (hire, f"C{n}-{number}")
        try:
            return save(token, worker, EMPTY_FILE, number=number, copy=n % 2) == number
        except AssertionError as refusal:
            assert "number_taken" in str(refusal), refusal
            return False

    # Four corrections and four hires want each number at once, on both copies.
    with ThreadPoolExecutor(8) as pool:
        for serial in range(500, 550):
            assert sum(pool.map(lambda n: gets(str(serial), n), range(8))) == 1
    assert hire(token, "C4", EMPTY_FILE) == "005"


def busy_start_date(count=500):
    rules = {"number_format": "#####", "fields": {}, "allowances": {}}
    source, destination = add_country("ES", rules), add_country("PT", rules)
    for n in range(count):
        schedule(source, destination, "PT", f"S{n:05}", EMPTY_FILE, "9000-02-15")

    february = "from=9000-02-01&to=9000-02-28"
    for token in source, destination:
        assert [item["days"] for item in payroll(token, february)] == [14] * count
    assert payroll(source, "from=9000-03-01&to=9000-03-31") == []

    # Each of the day's first requests, on either copy, finds the last worker moved.
    begin_day("9000-02-15")
    with ThreadPoolExecutor(32) as pool:
        last = f"/files/S{count - 1:05}"
        files = pool.map(lambda n: call(destination, "GET", last, copy=n % 2), range(32))
    assert [file["standing"] for file in files] == ["home"] * 32
    numbers = [item["local_number"] for item in payroll(destination, february)]
    assert numbers == [f"{n + 1:05}" for n in range(count)]


run(largest_inputs, races, contested_numbers, busy_start_date)
