// The slow model, which runs.tests compares a rack with. It only knows which machines are attached
// where, and which have heard each broadcast, and counts each unicast frame's copies. It never
// calls a host or the directory.

import overlay {
  Change, Guest, MacChange, Machine, Notice, Tenant, Version, frame_header_size, headroom,
}

pub data Model {
  lives: List<Life> = [],
  sent: List<Broadcast> = [],
  unicasts: List<Unicast> = [],
  // The hosts that have ever been in each tenant's audience.
  used: Set<(Tenant, Int)> = Set(),
  running: List<Int>,
  failed: List<(Origin, Notice)> = [],
  // Each host, with each failed one that it has been told of or started after.
  known_failures: Set<(Int, Origin)> = Set(),
}

// A machine, from when it's added until it's detached for good.
pub data Life {
  id: Int,
  // The address that its host knows it by, and any change of that which is only recorded.
  machine: Machine,
  mac_change: MacChange? = none,
  added: Version,
  // The host that it's on, or on its way to or back to, and those that it has left.
  host: Int,
  trail: List<Int> = [],
  in_transit: Guest?,
  handover: Handover? = none,
  // The changes that were recorded after the last one that it followed.
  orders: List<Change> = [],
}

pub fn Life.is_attached(self) -> Bool { @in_transit is none }
pub fn Life.is_removed(self) -> Bool { @orders.any(order => order.host is none) }

// The address that the directory last gave it.
pub fn Life.listed(self) -> Machine { @mac_change?.renamed() else @machine }

// The host that a machine in transit left, and the order that it followed, after those it overtook.
pub data Handover { from: Origin, order: Change, overtaken: List<Change> }

// A host, and how many had failed at its address before it.
pub data Origin { host: Int, earlier: Int }

// The ids of the machines that have stayed attached since it was sent, leaving out any that its
// host hadn't been told of, and the ids of those that know it.
pub data Broadcast { origin: Origin, tenant: Tenant, stayed: Set<Int>, heard_by: Set<Int> }

// A frame for one machine, and how many copies of it are on the wires or held.
pub data Unicast { origin: Origin, to: Machine, frame: List<u8>, copies: Int }

pub fn Model.is_taken(self, machine: Machine) -> Bool {
  @lives.any(life => life.listed() == machine and not life.is_removed())
}

pub fn Model.find_attached(self, machine: Machine, host: Int) -> Int? {
  @lives.find_where(life => life.machine == machine and life.host == host and life.is_attached())
}

pub fn Model.origin(self, host: Int) -> Origin {
  Origin { host, earlier: @failed.count(((origin, _)) => origin.host == host) }
}

// The host that a move is for, if that has failed.
pub fn Model.dead_end(self, order: Change) -> Origin? {
  target = Origin { host: Int(try order.host), earlier: Int(order.generation) }
  if target != @origin(target.host) { target } else { none }
}

pub fn Model.is_stranded(self, life: Life) -> Bool {
  life.orders.last() is some(order) and @dead_end(order) is not none
}

// Whether every host knows of each failure that could cost this tenant a packet.
pub fn Model.is_mended(self, tenant: Tenant) -> Bool {
  @failed.all(((origin, _)) => {
    not @used.has((tenant, origin.host))
      or @running.all(host => @known_failures.has((host, origin)))
  })
}

pub fn Model.origin_of(self, frame: [u8]) -> Origin? {
  if unicast_number(frame) is some(number) { return @unicasts[number].origin }
  @sent[try broadcast_number(frame)].origin
}

pub fn Model.drop(edit self, packet: [u8]) {
  if unicast_number(packet[headroom..]) is some(number) { @unicasts[number].copies -= 1 }
}

// The number that a frame carries, if it's of this kind. A correction's frame is empty.
pub fn broadcast_number(frame: [u8]) -> u32? {
  if frame.first() == 0xff { frame.be32(frame_header_size) } else { none }
}

pub fn unicast_number(frame: [u8]) -> u32? {
  if frame.first() == 0 { frame.be32(frame_header_size) } else { none }
}
