#!/usr/bin/env python3
"""Plans weeks in which every pile has to be hauled empty for each quality in turn."""
import sys

sys.dont_write_bytecode = True
from service import add, hire, ok, quick_plan, record_run, running


def filled_kg(plan):
    return sum(order["planned_kg"] for order in plan["orders"])


with running() as server:
    operator, geologist = hire("operator"), hire("geologist")
    products = [add("/products", name=f"{n} mm", price_per_tonne=5) for n in range(29)]
    piles = [add("/piles", name=f"pile {n}", product_id=products[n], capacity_kg=25_000) for n in range(29)]
    setting = add("/settings", name="coarse", tonnes_per_hour=500, cost_per_tonne=1)

    def add_face(name, cost, rock, qualities):
        face = add("/faces", name=name, cost_per_tonne=cost)
        ok("PUT", f"/faces/{face}/classification", {"rock": rock, "qualities": qualities}, geologist)
        return face

    soft = add_face("soft", 3, "soft", [])
    hard = [add_face(f"hard {n}", 4, "hard", [f"q{n}"]) for n in range(10)]
    for face in (soft, hard[0]):
        record_run(operator, {pile: 1000 for pile in piles}, 0, face_id=face, setting_id=setting)
    for pile in piles:
        for kg in (0, 12_500):
            ok("POST", f"/piles/{pile}/counts", {"kg": kg, "face_ids": [soft]})
    for n in range(1000):
        order = {"product_id": products[n % 28], "quality": f"q{n // 28 % 10}", "kg": 100_000}
        add("/orders", customer=f"customer {n}", price_per_tonne=9, week="2027-03-08", **order)
    add("/dumps", name="Pit", cost_per_tonne=2, product_ids=products, permit_kg=10**9)

    plan = quick_plan(server, 168, max_seconds=10)
    assert filled_kg(plan) >= 19_000_000 and plan["is_cut_short"]
    assert filled_kg(quick_plan(server, 40, max_seconds=10)) >= 19_000_000

    # Now each product has several piles, all over their capacity.
    piles += [add("/piles", name=f"pile {n}", product_id=products[n % 29], capacity_kg=25_000) for n in range(29, 100)]
    for pile in piles:
        ok("POST", f"/piles/{pile}/counts", {"kg": 26_000, "face_ids": [soft]})
    assert filled_kg(quick_plan(server, 40)) >= 19_000_000

    # Each order has a quality of its own, from one of 199 faces.
    hard += [add_face(f"hard {n}", 4, "hard", []) for n in range(10, 199)]
    for n, face in enumerate(hard):
        found = {"rock": "hard", "qualities": [f"q{order}" for order in range(n, 1000, 199)]}
        ok("PUT", f"/faces/{face}/classification", found, geologist)
    for n in range(1000):
        ok("PATCH", f"/orders/{n + 1}", {"quality": f"q{n}"})
    assert filled_kg(quick_plan(server, 168)) > 0

    # The piles are so small that each run is only a few tonnes.
    for pile in piles:
        ok("PATCH", f"/piles/{pile}", {"capacity_kg": 100})
    assert filled_kg(quick_plan(server, 168)) > 0
