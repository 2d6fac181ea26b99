// Why a reader finds the same two numbers in a printed result that were put there.
part of rounding

proof fn reads_back(open: [u8], value: [u8], uncertainty: [u8], suffix: [u8]) {
  require open == "" or open == "("
  require is_number(value), is_number(uncertainty)
  require decimal_places(value) == decimal_places(uncertainty)
  require suffix.size == 0 or not is_in_number(suffix[0])

  claim has_matching_places(open + value + " ± " + uncertainty + suffix)
}
