fn remnant_named(name: Name) -> Remnant {
  Remnant { name, cloth: Cloth { width: 9, length: 9, is_one_way: false, flaws: [] } }
}

test "a sale makes room in a full stock" {
  var stock = Stock()
  for number in 1..=max_for_sale { expect stock.publish(remnant_named("r{number}")) == number }
  expect stock.publish(remnant_named("extra")) fails Rejection.too_many_remnants
  stock.sell(7)
  expect stock.publish(remnant_named("extra")) == max_for_sale + 1
}
