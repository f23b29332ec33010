test "a snail spends down to its reserve, and seals up rather than go below it" {
  var moisture = Moisture(130)
  expect moisture.spend(30)
  expect not moisture.is_sealed
  expect not moisture.spend(1)
  expect moisture.is_sealed and moisture.level == 100
}

test "a sealed snail does nothing until it has had a good drink" {
  var moisture = Moisture(100)
  expect not moisture.spend(5)
  expect moisture.drink(349) == 349
  expect not moisture.spend(5)
  expect moisture.drink(1) == 1
  expect moisture.spend(5)
}

test "a snail drinks no more than it can hold" {
  var moisture = Moisture(990)
  expect moisture.drink(50) == 10
}
