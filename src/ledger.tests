import ./samples { good_plan, two_schools }

test "copies that stay are in a class, left over or unusable" {
  expect accounts(two_schools(), good_plan(), 0) == [
    Account { owned: 14, in_classes: 10, left_over: 2, unusable: 2 },
    Account { owned: 0, left_over: 0, unusable: 0 },
  ]
}

test "copies that travel leave one account and enter another" {
  expect accounts(two_schools(), good_plan(), 1) == [
    Account { owned: 5, sent: 5, left_over: 0, unusable: 0 },
    Account { owned: 2, received: 5, bought: 1, in_classes: 8, left_over: 0, unusable: 0 },
  ]
}
