// The sizes that the quarry makes, and the crusher's settings.
import error
import json { Json }
import sql { Row }
import server/db { Page, Tx }
import server/http { Created, SignedIn }
import server/row
import server/verbs { Verbs }
import ./access { Manager }
import ./api { Added, Name, Paging }
import ./quarry/yard { Price, TonnesPerHour }

pub fn add_routes(edit router: http.Router<Text>) {
  router.read("GET /products", list_products)
  router.change("POST /products", add_product)
  router.change("PATCH /products/:id", change_product)
  router.read("GET /settings", list_settings)
  router.change("POST /settings", add_setting)
  router.change("PATCH /settings/:id", change_setting)
}

const max_products = 30
const max_settings = 30

// ## Products

// The price is what a tonne would fetch as a by-product. An order has a price of its own.
data ProductDetails is Json, Row { name: Name, price_per_tonne: Price }
data StoredProduct is Row { id: Int, details: ProductDetails }
data ShownProduct is Json, Row { id: Int, name: Text, price_per_tonne: Price }

fn list_products(_: SignedIn<Text>, paging: Paging) -> Page<ShownProduct> {
  db.page<ShownProduct>(access.products(), "id", paging.page())
}

fn add_product(manager: Manager, edit tx: Tx, new: ProductDetails) -> Created<Added> {
  products = access.products_to_manage(manager)
  api.check_quota(row.required(tx.one<Int>("select count(*) from {products}")), max_products)
  Created(row.required(tx.execute_one<Added>("""
    insert into {products} (name, price_per_tonne) values ({new.name}, {new.price_per_tonne})
    returning id
    """)))
}

fn change_product(manager: Manager, edit tx: Tx, id: Int, patch: http.Patch<ProductDetails>) {
  products = access.products_to_manage(manager)
  before = error.found(tx.find<StoredProduct>(products, id))
  tx.save(products, before, StoredProduct { id, details: patch.applied_to(before.details) })
}

pub fn check_product(edit tx: Tx, id: Int) {
  if tx.find<Added>(access.products(), id) is none {
    fail error.bad_request("There's no such product.", code: "no_such_product")
  }
}

// ## Settings

// The rate and the cost are for each tonne that's fed. A plan only uses a setting that's available.
data SettingDetails is Json, Row {
  name: Name,
  tonnes_per_hour: TonnesPerHour,
  cost_per_tonne: Price,
  is_available: Bool = true,
}

data StoredSetting is Row { id: Int, details: SettingDetails }

data ShownSetting is Json, Row {
  id: Int,
  name: Text,
  tonnes_per_hour: TonnesPerHour,
  cost_per_tonne: Price,
  is_available: Bool,
}

fn list_settings(_: SignedIn<Text>, paging: Paging) -> Page<ShownSetting> {
  db.page<ShownSetting>(access.settings(), "id", paging.page())
}

fn add_setting(manager: Manager, edit tx: Tx, new: SettingDetails) -> Created<Added> {
  settings = access.settings_to_manage(manager)
  api.check_quota(row.required(tx.one<Int>("select count(*) from {settings}")), max_settings)
  Created(row.required(tx.execute_one<Added>("""
    insert into {settings} (name, tonnes_per_hour, cost_per_tonne, is_available)
    values ({new.name}, {new.tonnes_per_hour}, {new.cost_per_tonne}, {new.is_available})
    returning id
    """)))
}

fn change_setting(manager: Manager, edit tx: Tx, id: Int, patch: http.Patch<SettingDetails>) {
  settings = access.settings_to_manage(manager)
  before = error.found(tx.find<StoredSetting>(settings, id))
  tx.save(settings, before, StoredSetting { id, details: patch.applied_to(before.details) })
}
