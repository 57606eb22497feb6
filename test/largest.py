#!/usr/bin/env python3
"""Takes the largest order through the built program, with people who order and report at once."""
import json
import os
import subprocess
import time
import urllib.error
import urllib.request
from concurrent.futures import ThreadPoolExecutor
from decimal import Decimal

URL = os.environ["URL"]
OFFICE = "the office's token for this script"
VERSIONS, ADDRESSES, ORDERED = 20, 500, 100_000


def call(token, method, path, body=None, refusal=None):
    data = None if body is None else json.dumps(body, ensure_ascii=False).encode()
    headers = {"authorization": f"Bearer {token}", "content-type": "application/json"}
    request = urllib.request.Request(URL + path, data, headers, method=method)
    began = time.monotonic()
    try:
        with urllib.request.urlopen(request, timeout=60) as reply:
            text = reply.read()
    except urllib.error.HTTPError as error:
        text = error.read()
        if error.code == 409 and refusal and json.loads(text)["code"] == refusal:
            return None
        raise SystemExit(f"{method} {path}: {error.code} {text[:300]}")
    assert not refusal, f"{method} {path} wasn't refused"
    if (seconds := time.monotonic() - began) > 0.5:
        print(f"{method} {path} took {seconds:.1f} s")
    return json.loads(text, parse_float=Decimal) if text else None


def wait_until_up():
    for _ in range(600):
        try:
            return urllib.request.urlopen(URL + "/healthz", timeout=5).close()
        except OSError:
            time.sleep(0.1)
    raise SystemExit("the server didn't start")


def add_person(role):
    account = call(OFFICE, "POST", "/accounts", {"name": role, "role": role})
    return call(OFFICE, "POST", f"/accounts/{account['id']}/token")["token"]


def place_at_once(customers, order):
    count = len(customers)
    with ThreadPoolExecutor(count) as pool:
        placed = pool.map(lambda customer: call(customer, "POST", "/orders", order), customers)
        numbers = sorted(each["id"] for each in placed)

    # Each try uses up a number, so a gap means that an order was written and then thrown away.
    assert numbers == list(range(1, count + 1)), numbers
    return numbers


def finish_queue(operator, good):
    def finish(batch):
        mistaken = f"/batches/{batch['id']}/printed"
        call(operator, "PUT", mistaken, {"good": 1})
        assert call(operator, "DELETE", mistaken)["planned"] == batch["planned"]
        for stage in ["printed", "bound"]:
            call(operator, "PUT", f"/batches/{batch['id']}/{stage}", {"good": good})

    queue = call(operator, "GET", "/batches?limit=100")["items"]
    assert len(queue) == VERSIONS
    with ThreadPoolExecutor(4) as pool:
        list(pool.map(finish, queue))


def entries(path):
    page = call(OFFICE, "GET", f"{path}?limit=100")
    yield from page["items"]
    while page.get("next"):
        page = call(OFFICE, "GET", f"{path}?limit=100&after={page['next']}")
        yield from page["items"]


def ship(operator, path, parcels, rounds):
    """Sends the parcels in equal parts. Each shipment has 500 lines, from all of the versions."""
    count = len(parcels) // 500
    shipments = []
    for first in list(range(count)) * rounds:
        lines = [
            {"delivery_id": each["delivery_id"], "copies": each["to_ship"] // rounds}
            for each in reversed(parcels[first::count])
        ]
        shipments.append(call(operator, "POST", path + "/shipments", {"lines": lines}))
        assert shipments[-1]["lines"] == lines
    return shipments


def set_tolerance(path, over, under):
    terms = {"over_percent": over, "under_percent": under}
    return call(OFFICE, "PUT", path + "/tolerance", terms)


def check():
    customer, operator = add_person("customer"), add_person("operator")
    terms = {"name": "Thesis", "setup_price": 10_000, "copy_price": 10_000, "waste_percent": 90}
    product = call(OFFICE, "POST", "/products", terms)["id"]

    # Every second address is exact.
    deliveries = [
        {"address": str(n).ljust(300, "x"), "ordered": ORDERED, "is_exact": n % 2 == 1}
        for n in range(ADDRESSES)
    ]
    versions = [
        {"name": str(n).ljust(200, "x"), "product_id": product, "deliveries": deliveries}
        for n in range(VERSIONS)
    ]
    order = {"title": "x" * 200, "over_percent": 100, "under_percent": 10, "versions": versions}

    # Two of these are all that a customer may have in production.
    numbers = place_at_once([customer, add_person("customer")] * 2, order)
    call(customer, "POST", "/orders", order, refusal="too_many_deliveries")
    kept = call(customer, "GET", "/orders")["items"][0]["id"]
    for number in set(numbers) - {kept}:
        last = call(OFFICE, "GET", f"/orders/{number}")["versions"][-1]
        call(OFFICE, "DELETE", f"/versions/{last['batches'][0]['version_id']}")
        call(OFFICE, "DELETE", f"/orders/{number}")
    path = f"/orders/{kept}"

    # The first batches have just enough for the exact addresses.
    half = ADDRESSES // 2
    finish_queue(operator, half * ORDERED)
    short = list(entries("/shortages"))
    assert len(short) == VERSIONS * half
    assert all(not each["is_exact"] and each["short"] == 90_000 for each in short)

    # Their shipments make the largest page.
    parcels = list(entries("/packing"))
    assert len(parcels) == VERSIONS * half and all(each["is_exact"] for each in parcels)
    exact = ship(operator, path, parcels, rounds=10)
    assert len(exact) == 100 and call(customer, "GET", path + "/shipments")["items"] == exact

    # The reprints run far over.
    finish_queue(operator, 900_000_000)
    shown = call(customer, "GET", path)
    assert shown["status"] == "complete" and not list(entries("/shortages"))
    for version in shown["versions"]:
        assert [each["allotted"] for each in version["deliveries"]] == [2 * ORDERED, ORDERED] * half

    # Each change rewrites every flexible address's limits and share.
    narrowed = set_tolerance(path, over=0, under=99)
    assert narrowed == call(customer, "GET", path)
    for version in narrowed["versions"]:
        limits = [(each["least"], each["most"], each["allotted"]) for each in version["deliveries"]]
        assert limits == [(ORDERED // 100, ORDERED, ORDERED), (ORDERED,) * 3] * half
    assert set_tolerance(path, over=100, under=10) == shown

    first = shown["versions"][0]["batches"][0]["id"]
    call(OFFICE, "PUT", f"/batches/{first}/correction", {"printed": 0, "bound": 0})
    amount = VERSIONS * (10_000 + 10_000 * half * 3 * ORDERED)
    assert call(customer, "GET", path + "/invoice")["amount"] == amount
    call(OFFICE, "POST", path + "/invoice", refusal="not_shipped")

    flexible = ship(operator, path, list(entries("/packing")), rounds=1)
    assert not list(entries("/packing"))
    assert call(OFFICE, "POST", path + "/invoice")["amount"] == amount
    call(OFFICE, "DELETE", f"/shipments/{exact[0]['id']}", refusal="exact_first")
    halved = [{**line, "copies": ORDERED} for line in flexible[0]["lines"]]
    mended = call(OFFICE, "PUT", f"/shipments/{flexible[0]['id']}", {"lines": halved})
    assert mended == {**flexible[0], "lines": halved}
    assert [each["to_ship"] for each in entries("/packing")] == [ORDERED] * 500
    call(OFFICE, "DELETE", f"/shipments/{flexible[0]['id']}")
    assert [each["to_ship"] for each in entries("/packing")] == [2 * ORDERED] * 500


server = subprocess.Popen([os.environ["PROGRAM"]], env={**os.environ, "ADMIN_TOKEN": OFFICE})
try:
    wait_until_up()
    check()
finally:
    server.terminate()
    server.wait()
