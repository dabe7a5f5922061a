// A few hosts whose packets a test carries by hand, in the order that it chooses.

import ./overlay {
  Directory, Host, HostAddress, Links, Mac, Machine, everyone, headroom, new_packet,
}

// What the hosts have put out, and the test hasn't yet taken.
pub data Output {
  packets: List<(HostAddress, List<u8>)> = [],
  frames: List<(Machine, List<u8>)> = [],
}

pub Output is Links {
  fn transmit(edit self, to: HostAddress, packet: [u8]) { @packets.push((to, copy packet)) }
  fn deliver(edit self, to: Machine, frame: [u8]) { @frames.push((to, copy frame)) }
}

// A host's address is its position in the list.
pub data Rack { directory: Directory, hosts: List<Host>, output: Output }

pub fn Rack.new() -> Rack {
  Rack {
    directory: Directory(),
    hosts: List.filled_by(5, at => Host(HostAddress(at))),
    output: Output {},
  }
}

pub fn Rack.add(edit self, machine: Machine, host: Int) {
  @hosts[host].attach(@directory.add(machine, HostAddress(host)))
}

pub fn Rack.move(edit self, machine: Machine, from: Int, to: Int) {
  guest = @hosts[from].detach(@directory.move(machine, HostAddress(to)))
  @hosts[to].attach(guest else panic("a move has a next host"))
}

pub fn Rack.remove(edit self, machine: Machine, host: Int) {
  expect @hosts[host].detach(@directory.remove(machine)) is none
}

pub fn Rack.look_up(edit self, machine: Machine, host: Int) {
  @hosts[host].learn(@directory.locate(machine) else panic("the test added the machine"))
}

pub fn Rack.send(edit self, host: Int, sender: Machine, to: Mac) {
  var packet = new_packet(to, sender.mac, 0x0800, "hello")
  with Links = edit @output { @hosts[host].send(sender, edit packet) }
}

// Broadcasts to the tenant's current audience.
pub fn Rack.broadcast(edit self, host: Int, sender: Machine) {
  @hosts[host].learn_audience(@directory.audience(sender.tenant))
  @send(host, sender, to: everyone)
}

// Carries the oldest packet that's waiting for this host.
pub fn Rack.carry(edit self, host: Int) {
  at = @waiting().find(host) else panic("no packet is waiting for that host")
  var packet = @output.packets.remove(at).1
  with Links = edit @output { @hosts[host].receive(edit packet) }
}

// The host that each packet on the wires is going to.
pub fn Rack.waiting(self) -> List<Int> { @output.packets.map(((to, _)) => Int(to)) }

pub fn Rack.reached(self) -> List<Machine> { @output.frames.map(((to, _)) => to) }

// The frame that `Rack.send` sends.
pub fn frame_from(sender: Machine, to: Mac) -> List<u8> {
  copy new_packet(to, sender.mac, 0x0800, "hello")[headroom..]
}

// Two tenants' machines, with the same addresses.
pub fn red(mac: Mac) -> Machine { Machine { tenant: 1, mac } }
pub fn blue(mac: Mac) -> Machine { Machine { tenant: 2, mac } }
