import ./helpers { date }

test "a total that doesn't fit is refused" {
  huge = Payment { due: date("2027-01-01"), amount: Money.units(Int.max_value()) }
  expect total([huge, huge]) fails TotalTooLarge {}
}
