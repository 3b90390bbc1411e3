// People have these addresses, so mend the code and not the test.
test "each address keeps its form, and reads back" {
  (address, fragment) = each(
    (Address.front_page, ""),
    (Address.gallery(:horse), "horse"),
    (Address.studio, "studio"),
    (Address.own_picture("first"), "picture/first"),
    (Address.challenge("n8195-0E2o404cc-456767"), "challenge/n8195-0E2o404cc-456767"),
    (Address.deleted_challenge, "deleted-challenge"),
    (Address.unknown("Horse"), "Horse"),
  )

  expect "{address.href()}" == "#{fragment}" and read_address(fragment) == address
}
