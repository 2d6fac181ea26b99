// Puts a quantity in another unit, as `in` does. Which units convert is up to unit.stet.
import ./doubt { Slope, exact_slope }
import ./fraction
import ./problem { Problem }
import ./quantity { Quantity }
import ./unit { Scale, Unit }

// Whether this is the original in another unit: exactly the same amount, with every reading's
// effect multiplied by one slope, and with the same ingredients and mark.
spec fn is_rescaled(found: Quantity, original: Quantity, scale: Scale) -> Bool {
  found.value.is_rescaled(original.value, scale)
    and found.is_made_from([original])
    and found.is_marked() == original.is_marked()
    and scale_slope(scale) returns slope
    and original.doubt.scaled(slope) returns doubt
    and identical(found.doubt, doubt)
}

pub fn converted(original: Quantity, target: Unit) -> Quantity {
  claim if succeeds {
    result.unit == target
      and original.unit.scale_to(target) is some(scale)
      and scale.converts(original.unit, target)
      and is_rescaled(result, original, scale)
  }

  claim if unit.can_convert(original.unit, target) {
    succeeds or fails Problem.out_of_range
  } else {
    fails Problem.no_conversion(_, _)
  }

  scale = original.unit.scale_to(target)
    else fail Problem.no_conversion(original.unit.text(), target.text())
  rescaled(original, scale, target)
}

pub fn rescaled(original: Quantity, scale: Scale, unit: Unit) -> Quantity {
  claim if succeeds {
    result.unit == unit and is_rescaled(result, original, scale)
  } else {
    fails Problem.out_of_range
  }

  doubt = original.doubt.scaled(scale_slope(scale))
  Quantity { value: original.value.rescaled(scale), doubt, unit, ingredients: original.ingredients }
}

fn scale_slope(scale: Scale) -> Slope { exact_slope(fraction.whole(1).rescaled(scale)) }

// A value that's converted and converted back, less the original, is exactly zero.
pub proof fn converts_back(original: Quantity, there: Quantity, back: Quantity) {
  require converted(original, there.unit) returns first and identical(there, first)
  require converted(there, original.unit) returns second and identical(back, second)

  claim fraction.difference(back.value, original.value).top == 0

  if original.unit.scale_to(there.unit) is some(out)
      and there.unit.scale_to(original.unit) is some(home) {
    unit.scales_undo(original.unit, there.unit, out, home)
    fraction.rescales_back(original.value, there.value, back.value, out, home)
  }
}
