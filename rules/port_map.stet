// Chooses by port among the patterns that have one host part.

must only panic explicitly

import ../destinations/ports { Port, PortRange, allows, clashes, allows_all, is_narrower }

// A pattern's ports, and its position in the table.
pub data Slot { ports: PortRange?, position: Size }

// A table may list thousands of ports one by one, so only ranges of several are searched in turn.
pub type PortMap { without_ports: Size?, singles: Map<Port, Size>, ranges: List<(PortRange, Size)> }
  claim every pair in @ranges { pair.0.first < pair.0.last }

pub fn PortMap.new() -> PortMap {
  claim every slot: Slot { not result.holds(slot) }

  PortMap { without_ports: none, singles: Map(), ranges: [] }
}

pub fn PortMap.add(edit self, slot: Slot) {
  proved require every other: Slot { not (@holds(other) and other.ports == slot.ports) }

  claim every other: Slot { @holds(other) == ((old self).holds(other) or other == slot) }

  match slot.ports {
    some(range) if range.size() == 1 => @singles[range.first] = slot.position
    some(range) => @ranges.push((range, slot.position))
    none => @without_ports = slot.position
  }
}

// Finds the narrowest range that has the port, or else the pattern without ports.
pub fn PortMap.narrowest(self, port: Port?) -> Slot? {
  claim if result is some(chosen) { @holds(chosen) and allows(chosen.ports, port) }
  claim every slot: Slot {
    if @holds(slot) and allows(slot.ports, port) {
      result is some(chosen) and not is_narrower(slot.ports, chosen.ports)
    }
  }

  var best = @without_ports.map(position => Slot { ports: none, position })
  number = port else return best
  if @single(number) is some(slot) { return slot }
  for (range, position) in @ranges {
    if not range.has(number) { continue }
    if best?.ports is some(other) and other.size() <= range.size() { continue }
    best = Slot { ports: range, position }
  }

  best
}

// Finds the first pattern that can't be in a table beside one with these ports.
pub fn PortMap.find_clash(self, ports: PortRange?) -> Slot? {
  claim match result {
    some(found) => @holds(found) and clashes(found.ports, ports)
    none => every slot: Slot { not (@holds(slot) and clashes(slot.ports, ports)) }
  }

  range = ports else return Slot { ports: none, position: try @without_ports }
  if range.size() == 1 { return @single(range.first) }
  (other, position) = try @ranges.first_where(((held, _)) => held == range or held.crosses(range))
  Slot { ports: other, position }
}

// Finds the first pattern that matches every port that these do. Only a pattern without ports
// does that for another without, since no range matches a destination that has no port.
pub fn PortMap.first_allowing_all(self, ports: PortRange?) -> Slot? {
  claim if result is some(chosen) { @holds(chosen) and allows_all(chosen.ports, ports) }
  claim every slot: Slot {
    if @holds(slot) and allows_all(slot.ports, ports) {
      result is some(chosen) and chosen.position <= slot.position
    }
  }

  var first = @without_ports.map(position => Slot { ports: none, position })
  wanted = ports else return first
  if wanted.size() == 1 { first = earlier(first, @single(wanted.first)) }
  for (range, position) in @ranges {
    if range.contains(wanted) { first = earlier(first, Slot { ports: range, position }) }
  }

  first
}

// Returns the slot that was added first, or the one that there is.
fn earlier(a: Slot?, b: Slot?) -> Slot? {
  (some(x), some(y)) = (a, b) else return a else b
  if x.position <= y.position { x } else { y }
}

fn PortMap.single(self, port: Port) -> Slot? {
  Slot { ports: PortRange { first: port, last: port }, position: try @singles.get(port) }
}

pub spec fn PortMap.holds(self, slot: Slot) -> Bool {
  match slot.ports {
    some(range) if range.first == range.last => @singles.get(range.first) == slot.position
    some(range) => @ranges.has((range, slot.position))
    none => @without_ports == slot.position
  }
}
