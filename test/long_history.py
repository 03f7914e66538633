#!/usr/bin/env python3
"""Reports on a quarry whose oversize has been crushed again in thousands of different mixes."""
import sys

sys.dont_write_bytecode = True
from service import add, hire, ok, psql, running, skip_without_psql

skip_without_psql()

# A pile that's never emptied gains each face in turn, and each of its mixes is crushed at each
# setting. Recording these one at a time would take many minutes, so they skip the database's rules.
HISTORY = """
alter table run disable trigger user;
alter table movement disable trigger user;
insert into run (setting_id, from_pile_id, face_ids, fed_kg, waste_kg)
select setting.id, 1, array(select generate_series(1, face.id)), 3000, 0 from face, setting;
insert into movement (pile_id, kind, change_kg, face_ids, run_id)
select pile.id, 'output', 100, run.face_ids, run.id from run, pile;
analyze run, movement;
"""

with running():
    geologist = hire("geologist")
    for n in range(200):
        face = add("/faces", name=f"face {n}", cost_per_tonne=4)
        ok("PUT", f"/faces/{face}/classification", {"rock": f"rock-{n // 10}", "qualities": []}, geologist)
    for n in range(30):
        product = add("/products", name=f"{n} mm", price_per_tonne=5) if n else 1
        add("/piles", name=f"pile {n}", product_id=product, capacity_kg=10**9)
        add("/settings", name=f"gap {n}", tonnes_per_hour=100, cost_per_tonne=1)
    psql(HISTORY)

    assert ok("GET", "/production")["recrushed_kg"] == 200 * 30 * 3000
    runs = sorted((found.get("rock", "any"), found["runs"]) for found in ok("GET", "/yields")["items"])
    assert runs == [("any", 200)] * 30 + [("rock-0", 10)] * 30
    assert ok("GET", "/margins")["items"] == [] and ok("GET", "/plan")["steps"] == []
