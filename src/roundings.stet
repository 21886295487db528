// What a repair does to each correlation that isn't kept.
import big { Integer }
import ./correlations { Table }
import ./decimals { power_of_ten }
import ./keeping { Kept }
import ./shrinking { Shrinkage, total }

// Turns a count of `1 / old_unit` into a count of `1 / new_unit`, shrunk and rounded toward 0.
pub type Rounding {
  pub readonly shrinkage: Shrinkage,
  pub readonly old_unit: Integer,
  pub readonly new_unit: Integer,
  multiplier: Integer,
  divisor: Integer,
}
  claim @old_unit.value() > 0 and @new_unit.value() > 0
  claim @multiplier.value() == @new_unit.value() * (10_000 - @shrinkage)
  claim @divisor.value() == @old_unit.value() * 10_000

// The same, for claims.
pub spec data Rule { shrinkage: Int, old_unit: Int, new_unit: Int }

pub spec fn Rounding.rule(self) -> Rule {
  Rule { shrinkage: @shrinkage, old_unit: @old_unit.value(), new_unit: @new_unit.value() }
}

pub spec fn rule_for(old_places: Size, shrinkage: Int, places: Size) -> Rule {
  Rule { shrinkage, old_unit: big.power(10, old_places), new_unit: big.power(10, places) }
}

pub fn Rounding.new(old_places: Size, shrinkage: Shrinkage, places: Size) -> Rounding {
  claim result.rule() == rule_for(old_places, shrinkage, places)

  (old_unit, new_unit) = (power_of_ten(old_places), power_of_ten(places))
  multiplier = new_unit.mul_int(total - shrinkage)
  Rounding { shrinkage, old_unit, new_unit, multiplier, divisor: old_unit.mul_int(total) }
}

pub fn Rounding.apply(self, units: Integer) -> Integer {
  claim big.is_rounded_quotient(
    result.value(),
    units.value() * @new_unit.value() * (10_000 - @shrinkage),
    @old_unit.value() * 10_000,
    :down,
  )

  claim result.value() == @rule().of(units.value())

  // The new correlation lies between 0 and the old one.
  claim is_between_zero_and(result.value() * @old_unit.value(), units.value() * @new_unit.value())

  units.mul(@multiplier).div_rounded(@divisor, :down) else panic("a unit isn't zero")
}

// Division rounds toward 0.
pub spec fn Rule.of(self, units: Int) -> Int {
  if @old_unit <= 0 { return 0 }
  units * @new_unit * (10_000 - @shrinkage) / (@old_unit * 10_000)
}

// Whether `other` has the table's kept correlations, and the rest shrunk and rounded.
pub spec fn Rule.gives(self, other: Table, table: Table, kept: Kept) -> Bool {
  unit = big.power(10, other.places)
  @old_unit > 0
    and @new_unit > 0
    and other.size() == table.size() == kept.size()
    and every i in 0..table.size() {
      every j in 0..=i {
        if kept.has(i, j) {
          other.entry(i, j) * @old_unit == table.entry(i, j) * unit
        } else {
          other.entry(i, j) * @new_unit == @of(table.entry(i, j)) * unit
        }
      }
    }
}

pub proof fn quotient_is_unique(quotient: Int, dividend: Int, divisor: Int) {
  require divisor > 0, big.is_rounded_quotient(quotient, dividend, divisor, :down)
  claim quotient == dividend / divisor
}

pub spec fn is_between_zero_and(x: Int, end: Int) -> Bool { 0 <= x <= end or end <= x <= 0 }
