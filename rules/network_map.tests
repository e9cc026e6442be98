test "a network is found from an address in it, and its prefix length" {
  var map = NetworkMap<Int>.new()
  map.get_or_insert(network_around(:v4(0x0a00_0000), 8), 0) += 1
  expect map.around(:v4(0x0aff_ffff), 8) == 1
  expect map.around(:v4(0x0a00_0000), each(7, 9)) is none
  expect map.around(each(Addr.v4(0x0b00_0000), Addr.v6(0x0a00_0000_0000_0000, 0)), 8) is none
}
