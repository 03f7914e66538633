#!/usr/bin/env python3
"""Plans weeks in which every pile has to be hauled empty for each quality in turn."""
import os, sys, time

sys.dont_write_bytecode = True
from service import add, hire, ok, record_run, running

# Other scripts run beside this one, so it goes by the program's own time on the processor.
MAX_SECONDS = 10


def seconds_used(server):
    fields = open(f"/proc/{server.pid}/stat").read().rpartition(")")[2].split()
    return (int(fields[11]) + int(fields[12])) / os.sysconf("SC_CLK_TCK")


def quick_plan(server, hours):
    began, used = time.monotonic(), seconds_used(server)
    plan = ok("GET", f"/plan?week=2027-03-08&hours={hours}")
    used = seconds_used(server) - used
    planned = sum(order["planned_kg"] for order in plan["orders"])
    print(f"{hours} hours: {time.monotonic() - began:.2f} s, {planned} kg, cut short: {plan['is_cut_short']}")
    assert used < MAX_SECONDS, used
    return planned, plan["is_cut_short"]


with running() as server:
    operator, geologist = hire("operator"), hire("geologist")
    products = [add("/products", name=f"{n} mm", price_per_tonne=5) for n in range(29)]
    piles = [add("/piles", name=f"pile {n}", product_id=products[n], capacity_kg=25_000) for n in range(29)]
    setting = add("/settings", name="coarse", tonnes_per_hour=500, cost_per_tonne=1)

    def add_face(name, cost, rock, qualities):
        face = add("/faces", name=name, cost_per_tonne=cost)
        ok("PUT", f"/faces/{face}/classification", {"rock": rock, "qualities": qualities}, geologist)
        return face

    soft = add_face("soft", 3, "soft", [])
    hard = [add_face(f"hard {n}", 4, "hard", [f"q{n}"]) for n in range(10)]
    for face in (soft, hard[0]):
        record_run(operator, {pile: 1000 for pile in piles}, 0, face_id=face, setting_id=setting)
    for pile in piles:
        for kg in (0, 12_500):
            ok("POST", f"/piles/{pile}/counts", {"kg": kg, "face_ids": [soft]})
    for n in range(1000):
        order = {"product_id": products[n % 28], "quality": f"q{n // 28 % 10}", "kg": 100_000}
        add("/orders", customer=f"customer {n}", price_per_tonne=9, week="2027-03-08", **order)
    add("/dumps", name="Pit", cost_per_tonne=2, product_ids=products, permit_kg=10**9)

    planned, is_cut_short = quick_plan(server, 168)
    assert planned >= 19_000_000 and is_cut_short
    assert quick_plan(server, 40)[0] >= 19_000_000
