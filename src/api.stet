// What several routes' requests and replies have in common.
import error
import json { Json }
import sql { Row }
import time { Date }
import server/owned

pub type Name = Text where 1 <= it.char_count() <= 100

// Up to a million tonnes.
pub type KgOrZero = Int where 0 <= it <= 1_000_000_000
pub type Kg = KgOrZero where it >= 1

// A week goes by its first day.
pub type Monday = Date where it.weekday() == 1, "must be a Monday"

// A kind of rock, or a quality. These are matched by spelling, so each has only one.
pub type Tag = Text where is_tag(it), "must be 1 to 40 lower-case letters, digits and hyphens"
pub type Qualities = Set<Tag> where it.size <= 20

fn is_tag(text: Str) -> Bool {
  1 <= text.size <= 40 and text.bytes.all(byte => byte is 'a'..='z' | '0'..='9' | '-')
}

// The reply to a request that adds a row.
pub data Added is Json, Row { id: Int }

pub data PileKg is Json { pile_id: Int, kg: Int }
pub data ProductKg is Json { product_id: Int, kg: Int }

pub fn by_product(weights: [(Int, Int)]) -> List<ProductKg> {
  weights.sorted().map(((product_id, kg)) => ProductKg { product_id, kg })
}

// A list that's sent whole.
pub data Items<T> { items: List<T> }
pub Items<T: Json> is Json

// Reads a list's `after` and `limit` from the query string.
pub type Paging = owned.Wanted<100>

// The quotas are far above what one quarry needs, and keep planning quick.
pub fn check_quota(in_use: Int, quota: Int) {
  if in_use >= quota {
    fail error.conflict("There can't be any more of these.", code: "quota")
  }
}
