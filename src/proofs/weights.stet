part of weights

proof fn zero_has_only_zeros(digits: [u8]) {
  require every digit in digits { '0' <= digit <= '9' }
  claim (value_of_digits(digits, 10) > 0) == any digit in digits { '1' <= digit <= '9' }

  if digits.size > 0 { zero_has_only_zeros(digits[..digits.size - 1]) }
}

// True if `amount` is exactly the argument's weight times `scale`.
spec fn is_scaled(amount: Int, argument: [u8], scale: Int) -> Bool {
  amount * denominator(argument) == numerator(argument) * scale
}
