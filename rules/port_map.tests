fn range(first: Port, last: Port) -> PortRange { PortRange { first, last } }

fn sample() -> PortMap {
  var map = PortMap.new()
  for position, ports in [range(10, 20), range(15, 15), range(5, 30)] {
    map.add(Slot { ports, position })
  }

  map
}

test "the narrowest range wins, and the pattern without ports gets what's left" {
  var map = sample()
  expect map.narrowest(15)?.position == 1
  expect map.narrowest(each(10, 20))?.position == 0
  expect map.narrowest(31) is none and map.narrowest(none) is none

  map.add(Slot { ports: none, position: 3 })
  expect map.narrowest(30)?.position == 2
  expect map.narrowest(31)?.position == 3 and map.narrowest(none)?.position == 3
}

test "a range clashes with itself, and with the first one that it crosses" {
  expect sample().find_clash(range(15, 15))?.position == 1
  expect sample().find_clash(each(range(9, 10), range(20, 21), range(20, 31)))?.position == 0
  expect sample().find_clash(each(range(10, 15), range(10, 21), range(21, 30))) is none
  expect sample().find_clash(none) is none
}
