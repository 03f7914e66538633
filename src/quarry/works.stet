// All that's known when runs are planned or orders are costed.
import sql { Row }
import ./dumping { Dump }
import ./yard { Money, Price, Source, Stone, TonnesPerHour, Yard }
import ./yields { Yields }

pub data Setting is Row { tonnes_per_hour: TonnesPerHour, cost_per_tonne: Price }

// `kg` is what's still to be collected.
pub data Order { id: Int, stone: Stone, kg: Size, price_per_tonne: Price }

// `settings` has only those that are available. `prices` is by product.
pub data Works {
  yard: Yard,
  settings: Map<Int, Setting>,
  prices: Map<Int, Price>,
  yields: Yields,
  dumps: Map<Int, Dump> = Map(),
}

// Oversize has already been dug, so sending it through again only costs the crushing.
pub fn Works.cost_per_tonne(self, source: Source, setting: Int) -> Money {
  digging: Money = if source is :face(id) { @yard.faces[id].cost_per_tonne } else { 0 }
  digging + @settings[setting].cost_per_tonne
}
