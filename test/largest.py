#!/usr/bin/env python3
"""Plans and costs a quarry that's at every quota, with twenty kinds of rock.

ROCKS=200 gives each face a rock of its own, which takes about a minute.
"""
import os, random, sys

sys.dont_write_bytecode = True
from service import add, hire, ok, quick_plan, record_run, running, timed

ROCKS = int(os.environ.get("ROCKS", 20))
QUALITIES = ["concrete", "rail", "asphalt", "lime", "armour"]
draw = random.Random(1)


def checked_plan(hours, capacity, permits):
    """Returns how many kilograms it fills."""
    plan = quick_plan(server, hours)
    held = {pile["pile_id"]: pile["start_kg"] for pile in plan["piles"]}
    room = dict(permits)
    for step in plan["steps"]:
        taken_from = step.get("pile_id") or step.get("from_pile_id")
        if taken_from:
            held[taken_from] -= step.get("kg") or step["fed_kg"]
            assert held[taken_from] >= 0
        if step["do"] == "haul":
            room[step["dump_id"]] -= step["kg"]
            assert room[step["dump_id"]] >= 0
        for output in step.get("outputs", []):
            held[output["pile_id"]] += output["kg"]
            if output["pile_id"] == taken_from:  # It may have begun too full, and be on its way down.
                assert output["kg"] <= step["fed_kg"]
            else:
                assert held[output["pile_id"]] <= capacity[output["pile_id"]]

    planned, short = (sum(order[field] for order in plan["orders"]) for field in ("planned_kg", "short_kg"))
    hauls = sum(step["do"] == "haul" for step in plan["steps"])
    print(f"  {len(plan['steps'])} steps, {hauls} hauls, {short} kg short")
    return planned


with running() as server:
    operator, geologist = hire("operator"), hire("geologist")
    products = [1] + [add("/products", name=f"{n} mm", price_per_tonne=draw.randint(1, 20)) for n in range(29)]
    settings = [
        add("/settings", name=f"gap {n}", tonnes_per_hour=draw.randint(200, 900), cost_per_tonne=draw.randint(1, 4))
        for n in range(30)
    ]
    faces = [add("/faces", name=f"face {n}", cost_per_tonne=draw.randint(200, 900) / 100) for n in range(200)]
    for n, face in enumerate(faces):
        found = {"rock": f"rock-{n % ROCKS}", "qualities": draw.sample(QUALITIES, draw.randint(0, 4))}
        ok("PUT", f"/faces/{face}/classification", found, geologist)

    # The first pile of each product takes anything, and has that product's id.
    capacity = {}
    for n in range(100):
        kg, kept_for = draw.randint(200, 3000) * 1000, draw.sample(QUALITIES, 1) if n >= 30 else []
        capacity[add("/piles", name=f"pile {n}", product_id=products[n % 30], capacity_kg=kg, kept_for=kept_for)] = kg

    def outputs():
        return {pile: draw.randint(100, 900) for pile in draw.sample(products[1:], 6)}

    for setting in settings:
        for face in faces[:ROCKS]:
            record_run(operator, {1: 900, **outputs()}, 100, face_id=face, setting_id=setting)
        record_run(operator, {1: 300, **outputs()}, 50, from_pile_id=1, setting_id=setting)

    for n in range(1000):
        add(
            "/orders",
            customer=f"customer {n}",
            product_id=draw.choice(products),
            quality=draw.choice(QUALITIES + [None] * 5),
            kg=draw.randint(1000, 100_000),
            price_per_tonne=draw.randint(5, 90),
            week="2027-03-08",
        )

    assert timed("GET", "/yields")["items"] and timed("GET", "/production")["quarried_kg"]
    assert len(timed("GET", "/margins")["items"]) == 1000
    for hours in (40, 168):
        assert checked_plan(hours, capacity, {}) > 30_000_000

    # Each pile is now over its capacity, or full of mixed stone, so little is made without hauling.
    for pile in capacity:
        count = {"kg": capacity[pile] + pile % 2 * 1000, "face_ids": faces[:3]}
        ok("POST", f"/piles/{pile}/counts", count)
    unhauled = checked_plan(40, capacity, {})
    permits = {}
    for n in range(10):
        kg, price = draw.randint(5000, 20_000) * 1000, draw.randint(100, 900) / 100
        permits[add("/dumps", name=f"dump {n}", cost_per_tonne=price, product_ids=products, permit_kg=kg)] = kg
    assert all(margin["making"]["haul_cost"] > 0 for margin in timed("GET", "/margins")["items"])
    assert checked_plan(40, capacity, permits) > unhauled
    assert checked_plan(168, capacity, permits) > 45_000_000

    print(*(line for line in open(f"/proc/{server.pid}/status") if "VmHWM" in line))
