// A few hosts whose packets a test carries by hand, in the order that it chooses.

import ./overlay {
  Change, Declaration, Directory, Guest, Host, HostAddress, Links, Mac, MacChange, Machine, Refusal,
  Tenant, everyone, headroom, new_packet,
}

// What the hosts have put out, and the test hasn't yet taken.
pub data Output {
  packets: List<(HostAddress, List<u8>)> = [],
  frames: List<(Machine, List<u8>)> = [],
}

pub Output is Links {
  fn transmit(edit self, to: HostAddress, packet: [u8]) { @packets.push((to, copy packet)) }
  fn deliver(edit self, to: Machine, frame: [u8]) { @frames.push((to, copy frame)) }
}

// A machine, and the host that it's on.
pub type Place = (Machine, Int)

// A host's address is its position in the list.
pub data Rack { directory: Directory, hosts: List<Host>, output: Output }

pub fn Rack.new(host_count: Size = 5) -> Rack {
  var directory = Directory(), hosts = List<Host>()
  for at in 0..host_count { hosts.push(Host(directory.start_host(HostAddress(at)))) }
  Rack { directory, hosts, output: Output {} }
}

pub fn Rack.add(edit self, machine: Machine, host: Int) {
  @hosts[host].attach(@directory.add(machine, HostAddress(host)))
}

// Tells a tenant's hosts that it has a new machine.
pub fn Rack.announce(edit self, tenant: Tenant) {
  audience = @directory.audience(tenant)
  for host in audience.hosts { @hosts[Int(host)].learn_version(tenant, audience.version) }
}

pub fn Rack.start(edit self, machine: Machine, host: Int) {
  @add(machine, host)
  @announce(machine.tenant)
}

// Starts a tenant's machines, which are in order of address. Each then sends the others a frame,
// and broadcasts once unless it's told not to.
pub fn Rack.start_tenant(edit self, places: [Place], broadcasts: Bool = true) {
  for (machine, host) in places { @start(machine, host) }
  for (sender, from) in places {
    others = places.filter(((other, _)) => other != sender)
    for place in others { expect @receivers(from, sender, place.0.mac) == [place] }
    if broadcasts { expect @hearers(from, sender) == others }
  }
}

pub fn Rack.move(edit self, machine: Machine, from: Int, to: Int) {
  @hand_over(from, @directory.move(machine, HostAddress(to)))
}

pub fn Rack.remove(edit self, machine: Machine, host: Int) {
  @hand_over(host, @directory.remove(machine))
}

// Records a change of address, and carries it out.
pub fn Rack.change_mac(edit self, machine: Machine, host: Int, to: Mac) -> ignorable MacChange {
  change = @directory.change_mac(machine, to)
  @hosts[host].change_mac(change)
  change
}

// Carries out a move or a removal that the directory has recorded.
pub fn Rack.hand_over(edit self, from: Int, next: Change) {
  leaving = @hosts[from].detach(next)
  expect leaving?.host == next.host
  if take leaving is some(guest) { @attach(guest) }
  @finish(next)
}

pub fn Rack.finish(edit self, change: Change) {
  tenant = change.machine.tenant
  for host in @directory.finish(change) {
    @hosts[Int(host)].learn_version(tenant, @directory.version(tenant))
  }
}

// Declares a host failed, and tells nobody.
pub fn Rack.declare(edit self, host: Int) -> ignorable Declaration {
  @directory.declare_failed(HostAddress(host), @hosts[host].generation)
}

// Declares a host failed, and tells the others. It's left as it was, as if it were only cut off.
pub fn Rack.fail_host(edit self, host: Int, untold: Int? = none) -> ignorable Declaration {
  declaration = @declare(host)
  for at, edit other in @hosts {
    if at != host and at != untold { other.learn_failure(declaration.notice) }
  }

  declaration
}

pub fn Rack.replace_host(edit self, host: Int) {
  @hosts[host] = Host(@directory.start_host(HostAddress(host)))
}

// Declares a host failed and replaces it, and tells no other host.
pub fn Rack.restart(edit self, host: Int) {
  @declare(host)
  @replace_host(host)
}

pub fn Rack.attach(edit self, take guest: Guest) {
  host = Int(guest.host)
  @hosts[host].attach(guest)
}

// Gives a Guest to any host, and returns its refusal if it makes one.
pub fn Rack.offer(edit self, host: Int, take guest: Guest) -> Refusal? {
  @hosts[host].attach(guest) catch refusal { return refusal }
  none
}

// Asks any host to take a Guest back, and returns its refusal if it makes one.
pub fn Rack.offer_back(edit self, host: Int, take guest: Guest) -> Refusal? {
  @hosts[host].take_back(guest) catch refusal { return refusal }
  none
}

pub fn Rack.look_up(edit self, machine: Machine, host: Int) {
  @hosts[host].learn(@directory.locate(machine) else panic("the test added the machine"))
}

pub fn Rack.send(edit self, host: Int, sender: Machine, to: Mac) {
  var packet = new_packet(to, sender.mac, 0x0800, "hello")
  with Links = edit @output { @hosts[host].send(sender, edit packet) }
}

// Broadcasts to the tenant's current audience.
pub fn Rack.broadcast(edit self, host: Int, sender: Machine) {
  @hosts[host].learn_audience(@directory.audience(sender.tenant))
  @send(host, sender, to: everyone)
}

// Broadcasts to the audience that the host already has, unless it asks for another.
pub fn Rack.broadcast_lazily(edit self, host: Int, sender: Machine, payload: [u8] = "hello") {
  var packet = new_packet(everyone, sender.mac, 0x0800, payload)
  with Links = edit @output {
    @hosts[host].send(sender, edit packet) catch :needs_audience(tenant) {
      @hosts[host].learn_audience(@directory.audience(tenant))
      @hosts[host].send(sender, edit packet)
    }
  }
}

// Sends a unicast frame, and answers its host's lookup. Returns false if it's still refused.
pub fn Rack.send_with_lookups(
  edit self,
  host: Int,
  sender: Machine,
  to: Mac,
  payload: [u8] = "hello",
) -> Bool {
  var packet = new_packet(to, sender.mac, 0x0800, payload)
  for _ in 0..2 {
    with Links = edit @output {
      @hosts[host].send(sender, edit packet)
    } catch :needs_location(machine) {
      @hosts[host].learn(@directory.locate(machine) else break)
      continue
    }

    return true
  }

  false
}

// Carries the oldest packet that's waiting for this host.
pub fn Rack.carry(edit self, host: Int) {
  at = @waiting().find(host) else panic("no packet is waiting for that host")
  var packet = @output.packets.remove(at).1
  with Links = edit @output { @hosts[host].receive(edit packet) }
}

// Carries the packet at this position on the wires, and answers its host's lookup. Returns the
// packet if it's still refused.
pub fn Rack.carry_with_lookups(edit self, at: Int) -> ignorable List<u8>? {
  var arrival = @output.packets.remove(at)
  edit host = @hosts[Int(arrival.0)]
  for _ in 0..2 {
    with Links = edit @output { host.receive(edit arrival.1) } catch :needs_location(machine) {
      host.learn(@directory.locate(machine) else break)
      continue
    }

    return none
  }

  arrival.1
}

pub fn Rack.settle(edit self) {
  while not @output.packets.is_empty() { @carry_with_lookups(0) }
}

// Carries every packet, none of which may be for the host `avoided`. Takes the frames that were
// delivered, and returns those who got them, in order of address. If any had already been
// delivered, `from` has to say on which host.
pub fn Rack.arrivals(edit self, from: Int? = none, avoided: Int? = none) -> List<Place> {
  var reached = List<Place>(), host = from
  loop {
    for (machine, _) in replace(edit @output.frames, []) {
      reached.push((machine, host else panic("no frame should have been delivered yet")))
    }

    host = some(@waiting().first() else break)
    expect host != avoided
    @carry_with_lookups(0)
  }

  reached.sorted_by(((machine, _)) => machine.mac)
}

// Sends a frame from a host, and returns its arrivals.
pub fn Rack.receivers(edit self, host: Int, sender: Machine, to: Mac) -> List<Place> {
  expect @send_with_lookups(host, sender, to)
  @arrivals(from: host)
}

// Broadcasts from a host, and returns the arrivals.
pub fn Rack.hearers(edit self, host: Int, sender: Machine) -> List<Place> {
  @broadcast_lazily(host, sender)
  @arrivals(from: host)
}

// The host that each packet on the wires is going to.
pub fn Rack.waiting(self) -> List<Int> { @output.packets.map(((to, _)) => Int(to)) }

pub fn Rack.reached(self) -> List<Machine> { @output.frames.map(((to, _)) => to) }

// The frame that `Rack.send` sends.
pub fn frame_from(sender: Machine, to: Mac) -> List<u8> {
  copy new_packet(to, sender.mac, 0x0800, "hello")[headroom..]
}

// Two tenants' machines, with the same addresses.
pub fn red(mac: Mac) -> Machine { Machine { tenant: 1, mac } }
pub fn blue(mac: Mac) -> Machine { Machine { tenant: 2, mac } }
