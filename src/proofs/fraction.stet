// Why limits that are tested in bits leave room for the ones that are promised in digits.
part of fraction

// `part` and `other` are a fraction's two parts, after `common` has been divided out.
proof fn bits_measure_size(part: Int, other: Int, common: Int) {
  require part > 0, other > 0, common > 0

  spec (bits, other_bits) = (big.bit_size(part), big.bit_size(other))
  claim if bits - other_bits > 1000 { part * common > other * common * 10.power(300) }
  claim if part * common < 10.power(77) { bits <= 256 }

  big.bit_size_upper_bound(other)
  big.bit_size_lower_bound(part)
  prove every n in 0..=bits + other_bits { big.power(2, n) == 2.power(n) }
  prove other < 2.power(other_bits) and 2.power(bits - 1) <= part
  prove 10.power(77) < 2.power(256)
  if bits - other_bits > 1000 {
    prove 10.power(300) <= 2.power(1000)
    power_of_sum(2, other_bits, 1000)

    // So `part` is over 2^1000 times `other`.
    power_grows_with_exponent(2, other_bits + 1000, bits - 1)
  }
}

pub proof fn rescales_back(
  original: Fraction,
  there: Fraction,
  back: Fraction,
  out: Scale,
  home: Scale,
) {
  require there.is_rescaled(original, out), back.is_rescaled(there, home)
  require out.from * home.from == out.to * home.to

  claim difference(back, original).top == 0

  // Multiplying the two conversions together gives this, and the factor isn't zero.
  spec (factor, gap) = (there.bottom() * out.to * home.to, difference(back, original).top)
  prove gap * factor == 0
}
