test "an empty notice has no text" { expect Notice().is_empty() and "{Notice()}" == "" }

test "only a requisition's number starts a line" {
  var notice = Notice()
  notice.add("parties[2].address", "Give the address.", none)
  notice.add("area", "The lot is too small.\nSee section 12.", "Lodged: 1 m².")
  expect not notice.is_empty()
  expect "{notice}" == """
    1. parties[2].address: Give the address.
    2. area: The lot is too small.
       See section 12.
       Lodged: 1 m².

    """
}

test "the indent grows with the number" {
  var notice = Notice()
  for _ in 0..10 { notice.add("area", "Too small.", "Lodged: 1 m².") }
  expect "{notice}".ends_with("\n10. area: Too small.\n    Lodged: 1 m².\n")
}
