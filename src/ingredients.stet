// What has gone into a number, where that limits the units that it may be joined with. An
// ingredient stays even if it cancels, so a result has just those of its operands.

pub data Ingredients {
  // A formula's `pi`, which suggests radians.
  has_pi: Bool = false,
  // The sd of a series with no unit, which has no doubt but is still a measurement.
  has_unitless_sd: Bool = false,
}

pub fn Ingredients.union(self, other: Ingredients) -> Ingredients {
  Ingredients {
    has_pi: @has_pi or other.has_pi,
    has_unitless_sd: @has_unitless_sd or other.has_unitless_sd,
  }
}
