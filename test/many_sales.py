#!/usr/bin/env python3
"""Finds the loads in doubt among many, as their order changes and a cancellation reaches them all."""
import sys

sys.dont_write_bytecode = True
from service import add, call, hire, ok, psql, record_run, running, skip_without_psql, timed

skip_without_psql()

SALES = 100_000
TABLES = ["sale", "movement", "pile", "customer_order"]

# Each is a kilogram for concrete, from ten approved faces. They skip the database's rules.
HISTORY = f"""
{"".join(f"alter table {table} disable trigger user;" for table in TABLES)}
insert into sale (pile_id, order_id, kg, quality) select 1, 1, 1, 'concrete' from generate_series(1, {SALES});
insert into movement (pile_id, kind, change_kg, face_ids, sale_id)
select 1, 'sale', -1, array(select generate_series(190, 199)), id from sale where id > 1 order by id;
update pile set kg = kg - {SALES};
update customer_order set sold_kg = {SALES};
{"".join(f"alter table {table} enable trigger user;" for table in TABLES)}
analyze {", ".join(TABLES)}, face;
"""


def listed(query):
    return [sale["is_in_doubt"] for sale in timed("GET", f"/sales?limit=100{query}")["items"]]


with running():
    operator, geologist, scale_house = hire("operator"), hire("geologist"), hire("scale_house")
    faces = [add("/faces", name=f"face {n}", cost_per_tonne=4) for n in range(200)]
    for face in faces[:-1]:
        ok("PUT", f"/faces/{face}/classification", {"rock": "hard", "qualities": ["concrete", "rail"]}, geologist)
    setting = add("/settings", name="coarse", tonnes_per_hour=100, cost_per_tonne=1)
    pile = add("/piles", name="oversize", product_id=1, capacity_kg=10**9)
    add("/orders", customer="Ann", product_id=1, quality="concrete", kg=10**9, price_per_tonne=9, week="2027-03-08")
    first_run = record_run(operator, {pile: 5}, 0, face_id=faces[-1], setting_id=setting)
    mistake = add("/sales", scale_house, pile_id=pile, kg=5)
    for face in faces[-11:-1]:
        record_run(operator, {pile: SALES}, 0, face_id=face, setting_id=setting)
    psql(HISTORY)

    assert listed("") == listed("&is_in_doubt=false") == [False] * 100 and listed("&is_in_doubt=true") == []
    timed("PATCH", "/orders/1", {"quality": "rail"})
    assert listed("&is_in_doubt=true") == []
    timed("PATCH", "/orders/1", {"quality": "concrete", "kg": SALES + 1})
    timed("POST", f"/sales/{mistake}/cancel", None, scale_house)
    assert listed("") == listed("&is_in_doubt=true") == [True] * 100 and listed("&is_in_doubt=false") == [False]
    assert call("PATCH", "/orders/1", {"quality": "rail"})[0] == 409
    timed("PATCH", "/orders/1", {"quality": None})
    assert listed("&is_in_doubt=false") == [False]

    # The pile's whole history is read to find this count.
    ok("POST", f"/piles/{pile}/counts", {"kg": 0})
    timed("POST", f"/runs/{first_run}/cancel", None, operator)
    assert [(found["kg"], found["face_ids"]) for found in ok("GET", "/piles")["items"]] == [(0, [])]
