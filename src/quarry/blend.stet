// A blend says which rocks a pile of oversize is made of. The books only have a pile's faces, but a
// plan knows how much of each rock it has tipped there itself. So unlike a mix, which is in
// mixes.stet, a blend needs no room set aside.
import ./balance { Balance }
import ./yard { Yard, oversize }
import ./yields { Yields }

// Each rock's part of the whole. Stone that was already mixed, or isn't classified, has no rock.
pub type Blend { parts: Map<Text?, F64> }

pub fn Blend.of(site: Yard, faces: Set<Int>) -> Blend {
  Blend { parts: Map.of_pairs([(yields.common_rock(site.faces, faces), 1.0)]) }
}

// Tips `kg` of another blend on `held_kg` of this one.
pub fn Blend.add(edit self, held_kg: Size, tipped: Blend, kg: Size) {
  require kg > 0

  added = F64(kg) / F64(held_kg + kg)
  for _, edit part in @parts { part *= 1.0 - added }
  for rock, part in tipped.parts { @parts.get_or_insert(rock, 0.0) += part * added }
}

// What a tonne gives when it's crushed again. Returns none if the setting has never done that.
pub fn Blend.again(self, known: Yields, setting: Int) -> Balance? {
  var total = Balance.empty()
  for rock, part in @parts {
    millionths = (part * 1.0e6).round().to_int(0, 1_000_000) else panic("a part is at most 1")
    total = total.plus((try known.again(rock, setting)).times(millionths))
  }

  total.per_tonne()
}

// The oversize that's left when this is crushed again, of which there has to be some. It has more
// of the rocks that break less.
pub fn Blend.unbroken(self, known: Yields, setting: Int) -> Blend {
  var parts = copy @parts
  for rock, edit part in parts {
    tonne = known.again(rock, setting) else panic("the setting has crushed oversize")
    part *= F64(tonne.kg_of(oversize))
  }

  total = parts.values().sum()
  for _, edit part in parts { part /= total }
  Blend { parts }
}
