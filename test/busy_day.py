#!/usr/bin/env python3
"""Runs, sales, hauls and changes to an order race. After a restart, every kilogram is accounted for."""
import sys
from concurrent.futures import ThreadPoolExecutor

sys.dont_write_bytecode = True
from service import add, call, hire, ok, record_run, running

with running():
    operator, scale_house = hire("operator"), hire("scale_house")
    face = add("/faces", name="North", cost_per_tonne=4)
    setting = add("/settings", name="20 mm", tonnes_per_hour=100, cost_per_tonne=1)
    product = add("/products", name="chips", price_per_tonne=10)
    oversize = add("/piles", name="oversize", product_id=1, capacity_kg=10**6)
    chips = add("/piles", name="chips", product_id=product, capacity_kg=10**6)
    order = add("/orders", customer="Ann", product_id=product, kg=5000, price_per_tonne=9, week="2027-03-08")
    record_run(operator, {chips: 6000}, 0, face_id=face, setting_id=setting)

    def act(turn):
        if turn % 2 == 0:
            return record_run(operator, {oversize: 30, chips: 60}, 10, face_id=face, setting_id=setting)
        status, reply = call("POST", "/sales", {"pile_id": chips, "kg": 100, "order_id": order}, scale_house)
        assert status in (201, 409), (status, reply)
        return status

    with ThreadPoolExecutor(16) as pool:
        sales = list(pool.map(act, range(400)))[1::2]
    assert sales.count(201) == 50

    pit = add("/dumps", name="Pit", cost_per_tonne=2, product_ids=[1, product], permit_kg=5000)

    def haul(turn):
        body = {"pile_id": [oversize, chips][turn % 2], "dump_id": pit, "kg": 100}
        return call("POST", "/hauls", body, scale_house)[0]

    with ThreadPoolExecutor(16) as pool:
        assert sorted(pool.map(haul, range(100))) == [201] * 50 + [409] * 50

    # The order grows and shrinks under its loads, but never to less than they come to.
    changing = add("/orders", customer="Bo", product_id=product, kg=2001, price_per_tonne=9, week="2027-03-08")

    def load_or_change(turn):
        if turn % 2:
            status, reply = call("PATCH", f"/orders/{changing}", {"kg": [1001, 2001][turn // 2 % 2]})
            assert status == 204 or (status, reply["code"]) == (409, "less_than_sold"), reply
            return 0
        status, reply = call("POST", "/sales", {"pile_id": chips, "kg": 20, "order_id": changing}, scale_house)
        assert status == 201 or (status, reply["code"]) == (409, "more_than_ordered"), reply
        return 20 if status == 201 else 0

    with ThreadPoolExecutor(16) as pool:
        loaded = sum(pool.map(load_or_change, range(300)))

with running():
    changed = ok("GET", "/orders")["items"][1]
    assert 1000 <= changed["sold_kg"] == loaded < changed["kg"]
    hauls = ok("GET", "/hauls?limit=100")["items"]
    hauled = [sum(haul["kg"] for haul in hauls if haul["pile_id"] == pile) for pile in (oversize, chips)]
    held = [pile["kg"] for pile in ok("GET", "/piles")["items"]]
    assert held == [6000 - hauled[0], 6000 + 12_000 - 5000 - loaded - hauled[1]]
    assert sum(hauled) == ok("GET", "/dumps")["items"][0]["kg"] == 5000
    assert ok("GET", "/production")["quarried_kg"] == 26_000
    assert ok("GET", "/orders")["items"][0]["sold_kg"] == 5000
