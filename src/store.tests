import ./samples { delete, email, order, user }

test "the index follows a row as it's written, replaced and deleted" {
  var store = Store.new()
  store.write(user(1), :put([:unique(email("a"))]))
  expect store.unchanged_holder(:unique(email("a")), Map()) == user(1)

  store.write(user(1), :put([:unique(email("b"))]))
  expect store.unchanged_holder(:unique(email("a")), Map()) is none
  expect store.unchanged_holder(:unique(email("b")), Map()) == user(1)

  store.write(user(1), :delete)
  expect store.rows.is_empty() and store.index.is_empty()
}

test "a search skips the rows that are being changed" {
  var store = Store.new()
  for key in 1..=2 { store.write(order(key), :put([:reference(user(1))])) }
  expect store.unchanged_holder(:reference(user(1)), Map.of_pairs([delete(order(1))])) == order(2)
}
