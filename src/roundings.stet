// What a repair does to each correlation that isn't kept.
import big { Integer }
import ./decimals { power_of_ten }
import ./shrinking { Shrinkage, total }

// Turns a count of `1 / old_unit` into a count of `1 / new_unit`, shrunk and rounded toward 0.
pub type Rounding {
  pub readonly shrinkage: Shrinkage,
  pub readonly old_unit: Integer,
  pub readonly new_unit: Integer,
  multiplier: Integer,
  divisor: Integer,
}
  claim @old_unit.value() > 0 and @new_unit.value() > 0
  claim @multiplier.value() == @new_unit.value() * (10_000 - @shrinkage)
  claim @divisor.value() == @old_unit.value() * 10_000

pub fn Rounding.new(old_places: Size, shrinkage: Shrinkage, places: Size) -> Rounding {
  claim result.shrinkage == shrinkage
  claim result.old_unit.value() == big.power(10, old_places)
  claim result.new_unit.value() == big.power(10, places)

  (old_unit, new_unit) = (power_of_ten(old_places), power_of_ten(places))
  multiplier = new_unit.mul_int(total - shrinkage)
  Rounding { shrinkage, old_unit, new_unit, multiplier, divisor: old_unit.mul_int(total) }
}

pub fn Rounding.apply(self, units: Integer) -> Integer {
  claim big.is_rounded_quotient(
    result.value(),
    units.value() * @new_unit.value() * (10_000 - @shrinkage),
    @old_unit.value() * 10_000,
    :down,
  )

  // The new correlation lies between 0 and the old one.
  claim is_between_zero_and(result.value() * @old_unit.value(), units.value() * @new_unit.value())

  units.mul(@multiplier).div_rounded(@divisor, :down) else panic("a unit isn't zero")
}

pub spec fn is_between_zero_and(x: Int, end: Int) -> Bool { 0 <= x <= end or end <= x <= 0 }
