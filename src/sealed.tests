test "whatever its terms, a subscription reads back as sound" (first: Terms, second: Terms) {
  var subscription = Subscription(first, Catalog.new())
  subscription.change(second, Catalog.new())
  sealed = json.decode_saved<Sealed>(json.encode(Sealed(subscription, Catalog.new())))
  expect json.encode(sealed.open_with(Catalog.new())) == json.encode(subscription)
  expect sealed.terms() == second
}
