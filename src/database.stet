// The tables, and the rules that the database itself keeps. The rules look like copies of the code,
// but have to stay apart from it, or one slip would be in both.
//
// The steps are a history, so they include rules that a later one drops. These are the rules in
// force, beside the tables' own constraints. Keep this list true when you add or drop one.
//
// pile
//   pile_is_its_standing_movements     Its weight is their sum, less those that were undone.
//   faces_leave_with_the_last_stone    It only loses a face when it's emptied.
// movement
//   movement_shares_faces              It adds its faces to its pile, or takes all of the pile's.
//   count_absorbs_a_cancellation       It's only undone if its pile hasn't been counted since.
//   faces_return_unless_counted_empty  Cancelling gives its pile the faces that it has held since.
// run
//   run_balances                       Its feed equals its outputs and waste.
//   recrush_takes_its_feed             That feed is taken off a pile, unless it's fresh rock.
//   run_is_its_movements               They have its faces, and are cancelled with it.
// sale
//   sale_is_its_movement               That has its pile and weight, and is cancelled with it.
//   sale_suits_its_order               A new one is of its order's product, from approved faces.
//   sale_has_its_orders_quality        A new one records the quality that it left for.
// customer_order
//   order_is_its_sales                 Its `sold_kg` is the sum of those that aren't cancelled.
//   new_quality_suits_its_sales        Each face that they may have carried is approved for that.
// haul
//   haul_is_its_movement               That has its pile and weight, and is cancelled with it.
// dump
//   dump_is_its_hauls                  Its weight is the sum of those that aren't cancelled.
import server/db
import server/db_rules
import server/idempotency_sql

pub type Migrations {}

// At startup the server runs any of these that it hasn't run before. To change a table, add a step
// at the end, and never edit one that has run.
pub Migrations is db.Schema {
  steps = [
    db.app_id("011369a0aa05842f"),
    idempotency_sql.create_table,
    db.step(
      "create_account",
      """
        create table account (
          id bigserial primary key,
          name text not null,
          role text not null,
          token_hash bytea unique);
        insert into account (name, role) values ('admin', 'manager')
        """,
    ),
    db.step(
      "create_face",
      """
        create table face (
          id bigserial primary key,
          name text not null unique,
          cost_per_tonne numeric(7, 2) not null,
          is_open boolean not null,
          rock text,
          qualities text[] not null default array[]::text[])
        """,
    ),
    db.step(
      "create_product_and_setting",
      """
        create table product (
          id bigserial primary key,
          name text not null unique,
          price_per_tonne numeric(7, 2) not null);
        insert into product (name, price_per_tonne) values ('oversize', 0);
        create table setting (
          id bigserial primary key,
          name text not null unique,
          tonnes_per_hour bigint not null,
          cost_per_tonne numeric(7, 2) not null,
          is_available boolean not null)
        """,
    ),
    db.step(
      "create_pile",
      """
        create table pile (
          id bigserial primary key,
          name text not null unique,
          product_id bigint not null references product,
          capacity_kg bigint not null,
          kept_for text[] not null,
          kg bigint not null default 0 check (kg >= 0),
          face_ids bigint[] not null default array[]::bigint[],
          constraint stone_has_a_face check (kg = 0 or cardinality(face_ids) > 0));
        create table movement (
          id bigserial primary key,
          pile_id bigint not null references pile,
          kind text not null,
          change_kg bigint not null,
          face_ids bigint[] not null,
          recorded_at timestamptz not null default now());
        create index movement_by_pile on movement (pile_id, id)
        """,
    ),
    // This is dropped below, and "pile_is_its_standing_movements" is in force instead.
    db_rules.always(
      "pile_adds_up",
      "pile",
      "kg = (select coalesce(sum(change_kg), 0) from movement where pile_id = pile.id)",
    ),
    db.step(
      "create_run",
      """
        create table run (
          id bigserial primary key,
          setting_id bigint not null references setting,
          face_id bigint references face,
          from_pile_id bigint references pile,
          face_ids bigint[] not null,
          fed_kg bigint not null check (fed_kg > 0),
          waste_kg bigint not null check (waste_kg >= 0),
          recorded_at timestamptz not null default now(),
          constraint one_source check ((face_id is null) <> (from_pile_id is null)));
        alter table movement add run_id bigint references run;
        create index movement_by_run on movement (run_id)
        """,
    ),
    db_rules.always(
      "run_balances",
      "run",
      """
        fed_kg = waste_kg + (
          select coalesce(sum(change_kg), 0) from movement where run_id = run.id and kind = 'output')
        """,
    ),
    db_rules.always(
      "recrush_takes_its_feed",
      "run",
      """
        (case when from_pile_id is null then 0 else -fed_kg end) = (
          select coalesce(sum(change_kg), 0) from movement where run_id = run.id and kind = 'feed')
        """,
    ),
    db.step(
      "create_order_and_sale",
      """
        create table customer_order (
          id bigserial primary key,
          customer text not null,
          product_id bigint not null references product,
          quality text,
          kg bigint not null,
          sold_kg bigint not null default 0 check (sold_kg between 0 and kg),
          price_per_tonne numeric(7, 2) not null,
          week date not null,
          is_closed boolean not null default false,
          is_open boolean not null generated always as (not is_closed and sold_kg < kg) stored);
        create index open_order on customer_order (week, id) where is_open;
        create table sale (
          id bigserial primary key,
          pile_id bigint not null references pile,
          order_id bigint references customer_order,
          kg bigint not null check (kg > 0),
          recorded_at timestamptz not null default now());
        create index sale_by_order on sale (order_id);
        alter table movement add sale_id bigint unique references sale
        """,
    ),
    // This is dropped below, and "order_is_its_sales" is in force instead.
    db_rules.always(
      "order_adds_up",
      "customer_order",
      "sold_kg = (select coalesce(sum(sale.kg), 0) from sale where order_id = customer_order.id)",
    ),
    db.step(
      "add_cancelling",
      """
        alter table run add is_cancelled boolean not null default false;
        alter table sale add is_cancelled boolean not null default false;
        alter table movement add is_cancelled boolean not null default false
        """,
    ),
    db_rules.drop("pile_adds_up"),
    // This is dropped below, and "pile_is_its_standing_movements" is in force instead.
    db_rules.always(
      "pile_is_its_movements",
      "pile",
      """
        kg = (
          select coalesce(sum(change_kg), 0) from movement
          where pile_id = pile.id and not is_cancelled)
        """,
    ),
    db_rules.drop("order_adds_up"),
    db_rules.always(
      "order_is_its_sales",
      "customer_order",
      """
        sold_kg = (
          select coalesce(sum(sale.kg), 0) from sale
          where order_id = customer_order.id and not is_cancelled)
        """,
    ),
    // Cancelling used to leave some faces off a pile. This adds those of all the stone that has
    // come since the pile was last empty, going by the movements that still count.
    db.step(
      "restore_lost_faces",
      """
        with history as (
          select *, sum(change_kg) over (partition by pile_id order by id) as left_kg
          from movement where not is_cancelled
        ), emptied as (
          select pile_id, max(id) as id from history where left_kg = 0 group by pile_id
        ), held as (
          select pile_id, array_agg(distinct face_id) as face_ids
          from history left join emptied using (pile_id), unnest(history.face_ids) face_id
          where history.id > coalesce(emptied.id, 0) and kind in ('output', 'count')
          group by pile_id
        )
        update pile
        set face_ids = array(select distinct unnest(pile.face_ids || held.face_ids) order by 1)
        from held where held.pile_id = pile.id and not pile.face_ids @> held.face_ids
        """,
    ),
    // The next rules follow stone from its face to its customer. Each looks at one link, so none
    // has to read a pile's whole history.
    db_rules.always(
      "run_is_its_movements",
      "run",
      """
        (face_id is null or face_ids = array[face_id]) and (
          select coalesce(bool_and(
            face_ids @> run.face_ids and face_ids <@ run.face_ids
            and is_cancelled = run.is_cancelled
            and (kind = 'output' or pile_id = run.from_pile_id)), true)
          from movement where run_id = run.id)
        """,
    ),
    db_rules.always(
      "sale_is_its_movement",
      "sale",
      """
        (select kind = 'sale' and pile_id = sale.pile_id and change_kg = -sale.kg
          and is_cancelled = sale.is_cancelled
        from movement where sale_id = sale.id)
        """,
    ),
    // Stone that's added says where it's from, and the pile gets those faces. Stone that's taken
    // has all of the pile's.
    db_rules.on_insert(
      "movement_shares_faces",
      "movement",
      """
        (new.change_kg <= 0 or cardinality(new.face_ids) > 0) and (
          select (kg = 0 or face_ids @> new.face_ids)
            and (new.kind in ('output', 'count') or face_ids <@ new.face_ids)
          from pile where id = new.pile_id)
        """,
    ),
    db_rules.on_update(
      "faces_leave_with_the_last_stone",
      "pile",
      """
        new.face_ids @> old.face_ids or (new.kg = 0 and (
          select not is_cancelled and (kind = 'count' or face_ids @> old.face_ids)
          from movement where pile_id = new.id order by id desc limit 1))
        """,
    ),
    // This is dropped below, and "faces_return_unless_counted_empty" is in force instead.
    db_rules.on_update(
      "cancelling_restores_faces",
      "movement",
      """
        not exists (
          select 1 from movement later join pile on pile.id = later.pile_id
          where later.pile_id = new.pile_id and later.id >= new.id
            and not pile.face_ids @> later.face_ids)
        """,
    ),
    // This is only asked of a new sale, since an approval can be withdrawn later.
    db_rules.on_insert(
      "sale_suits_its_order",
      "sale",
      """
        new.order_id is null or (
          select ordered.product_id = (select product_id from pile where id = new.pile_id)
            and (ordered.quality is null or (
              select cardinality(face_ids) > 0 and face_ids <@ array(
                select id from face where ordered.quality = any(qualities))
              from movement where sale_id = new.id))
          from customer_order ordered where ordered.id = new.order_id)
        """,
    ),
    // The admin signs in by ADMIN_TOKEN, and a stored token would outlast a change of that.
    db.step(
      "admin_has_no_stored_token",
      """
        update account set token_hash = null where id = 1;
        alter table account add constraint admin_has_no_stored_token
          check (id <> 1 or token_hash is null)
        """,
    ),
    // The faces that cancellations have shown that a sale may have carried.
    db.step(
      "create_trace",
      """
        create table trace (
          sale_id bigint primary key references sale,
          face_ids bigint[] not null)
        """,
    ),
    db.step(
      "create_dump",
      """
        create table dump (
          id bigserial primary key,
          name text not null unique,
          cost_per_tonne numeric(7, 2) not null,
          product_ids bigint[] not null,
          permit_kg bigint not null,
          is_open boolean not null,
          kg bigint not null default 0,
          constraint within_its_permit check (kg between 0 and permit_kg))
        """,
    ),
    db.step(
      "create_haul",
      """
        create table haul (
          id bigserial primary key,
          pile_id bigint not null references pile,
          dump_id bigint not null references dump,
          kg bigint not null check (kg > 0),
          cost numeric(13, 2) not null,
          recorded_at timestamptz not null default now(),
          is_cancelled boolean not null default false);
        create index haul_by_dump on haul (dump_id);
        alter table movement add haul_id bigint unique references haul
        """,
    ),
    db_rules.always(
      "dump_is_its_hauls",
      "dump",
      "kg = (select coalesce(sum(haul.kg), 0) from haul where dump_id = dump.id and not is_cancelled)",
    ),
    db_rules.always(
      "haul_is_its_movement",
      "haul",
      """
        (select kind = 'haul' and pile_id = haul.pile_id and change_kg = -haul.kg
          and is_cancelled = haul.is_cancelled
        from movement where haul_id = haul.id)
        """,
    ),
    // The quality that a sale's order named when it left. An older build would neither record that,
    // nor show the loads that are in doubt for it.
    db.step("add_sale_quality", "alter table sale add quality text").block_rollback(),
    db_rules.on_insert(
      "sale_has_its_orders_quality",
      "sale",
      "new.quality is not distinct from (select quality from customer_order where id = new.order_id)",
    ),
    // Until now, no order's quality could change.
    db.step(
      "fill_sale_quality",
      """
        update sale set quality = ordered.quality from customer_order ordered
        where ordered.id = sale.order_id and ordered.quality is not null
        """,
    ),
    // This is only asked of a new quality, since an approval can be withdrawn later.
    db_rules.on_update(
      "new_quality_suits_its_sales",
      "customer_order",
      """
        new.quality is null or new.quality is not distinct from old.quality or not exists (
          select 1 from sale
          join movement on movement.sale_id = sale.id
          left join trace on trace.sale_id = sale.id
          where sale.order_id = new.id and not sale.is_cancelled
            and not (movement.face_ids || trace.face_ids) <@ array(
              select id from face where new.quality = any(qualities)))
        """,
    ),
    // A movement that's cancelled after its pile has been counted `is_absorbed`. The count put it
    // right, so it stays in the pile's sum.
    db.step("add_absorbing", "alter table movement add is_absorbed boolean not null default false"),
    db_rules.on_update(
      "count_absorbs_a_cancellation",
      "movement",
      """
        new.is_absorbed = (new.is_cancelled and exists (
          select 1 from movement later
          where later.pile_id = new.pile_id and later.id > new.id and later.kind = 'count'))
        """,
    ),
    db_rules.drop("pile_is_its_movements"),
    db_rules.always(
      "pile_is_its_standing_movements",
      "pile",
      """
        kg = (
          select coalesce(sum(change_kg), 0) from movement
          where pile_id = pile.id and (not is_cancelled or is_absorbed))
        """,
    ),
    db_rules.drop("cancelling_restores_faces"),
    db_rules.on_update(
      "faces_return_unless_counted_empty",
      "movement",
      """
        not exists (
          select 1 from movement later join pile on pile.id = later.pile_id
          where later.pile_id = new.pile_id and later.id >= new.id
            and not pile.face_ids @> later.face_ids)
        or exists (
          select 1 from (
            select id, kind, sum(change_kg) over (order by id) as left_kg from movement
            where pile_id = new.pile_id and (not is_cancelled or is_absorbed)
          ) history
          where history.id > new.id and history.kind = 'count' and history.left_kg = 0)
        """,
    ),
  ]
}
