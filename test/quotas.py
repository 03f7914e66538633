#!/usr/bin/env python3
"""Fills the quotas of products, piles, faces and open orders. A cancelled load still reopens its order."""
import sys

sys.dont_write_bytecode = True
from service import add, call, hire, ok, running

ORDER = {"customer": "Ann", "product_id": 2, "kg": 1000, "price_per_tonne": 9, "week": "2027-03-08"}


def fill_quota(path, room, fields):
    replies = [call("POST", path, fields(n)) for n in range(room + 1)]
    assert [status for status, _ in replies] == [201] * room + [409], path
    assert replies[-1][1]["code"] == "quota", path


with running():
    scale_house = hire("scale_house")
    fill_quota("/products", 29, lambda n: {"name": f"{n} mm", "price_per_tonne": 5})  # Oversize is the 30th.
    fill_quota("/piles", 100, lambda n: {"name": f"pile {n}", "product_id": 1 + n % 30, "capacity_kg": 500_000})
    fill_quota("/faces", 200, lambda n: {"name": f"face {n}", "cost_per_tonne": 4})

    ok("POST", "/piles/2/counts", {"kg": 1000, "face_ids": [1]})
    load = add("/sales", scale_house, pile_id=2, kg=1000, order_id=add("/orders", **ORDER))
    fill_quota("/orders", 1000, lambda _: ORDER)
    assert call("POST", f"/sales/{load}/cancel", None, scale_house)[0] == 204
    assert len(ok("GET", "/margins")["items"]) == 1001
