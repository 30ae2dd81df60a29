fn burn(edit store: Store, minutes: Int) {
  for _ in 0..minutes { store.burn_a_minute() }
}

test "a town is dark from when its stores run out, and later crates are worth their full hours" {
  var store = Store(90)
  burn(edit store, 89)
  expect not store.is_dark() and store.lasts_until() == 90
  burn(edit store, 1)
  expect store.is_dark() and store.dark == 0
  burn(edit store, 25)
  expect store.dark == 25 and store.went_dark == 90

  store.take_in(2)
  expect store.left == 24 * hour and store.lasts_until() == 115 + 24 * hour
  burn(edit store, 24 * hour + 1)
  expect store.dark == 26 and store.went_dark == 115 + 24 * hour
}
