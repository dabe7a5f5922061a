// A broadcast follows the machines that have left. A host relays a copy after each one that was
// placed there when the audience was drawn up, and that copy reaches no other machine.
//
// Its claims are under this file's name in Host and `receive`, and in host/machines.stet and
// host/relays.stet. trail.stet explains how it works.

part of overlay

spec fn Host.stays(self, tenant: Tenant) -> [Stay] {
  segment = @segments.get(tenant) else return []
  segment.trail.stays
}

spec fn Host.last_departure(self, tenant: Tenant, added: Version) -> Departure? {
  (try @segments.get(tenant)).trail.departures.get(added)
}

// Whether its machine was here as of this version, and came by it or had this address then.
spec fn covers(stay: Stay, mac: Mac, as_of: Version) -> Bool {
  stay.version <= as_of < stay.left
    and (stay.version == as_of or (stay.mac == mac and stay.named <= as_of))
}

// The header of the copy of a broadcast that has to follow a stay's machine, if any does. A relayed
// copy only follows its own.
spec fn Host.relayed_copy(self, came: Header, stay: Stay) -> Header? {
  (:broadcast(serial) | :relayed(serial)) = came.kind else return none
  Departure { to, generation, version, mac } = try @last_departure(came.machine.tenant, stay.added)
  machine = Machine { tenant: came.machine.tenant, mac }
  if @failures.has(to, generation) { return none }
  is_addressee = came.kind is :broadcast(_) or covers(stay, came.machine.mac, came.version)
  was_here = stay.version <= came.version < stay.left
  if not (is_addressee and was_here and version > came.version) { return none }
  Header { kind: :relayed(serial), machine, to, origin: came.origin, version }
}

spec fn Host.relays(self, came: Header) -> Bool {
  any stay in @stays(came.machine.tenant) { @relayed_copy(came, stay) is not none }
}

spec fn Host.is_relayed_copy(self, sent: [u8], came: Header) -> Bool {
  any stay in @stays(came.machine.tenant) {
    @relayed_copy(came, stay) is some(went) and headers.parse(sent) == went
  }
}

spec fn Host.sent_every_copy(self, came: Header) -> Bool {
  every stay in @stays(came.machine.tenant) {
    if @relayed_copy(came, stay) is some(went) { was_sent(went) }
  }
}

spec fn Host.sent_a_copy(self, came: Header) -> Bool {
  any stay in @stays(came.machine.tenant) {
    @relayed_copy(came, stay) is some(went) and was_sent(went)
  }
}

// The departure that a copy for this machine, with this version, would follow from a stay.
spec fn Host.follows(self, machine: Machine, version: Version, stay: Stay) -> Departure? {
  departure = try @last_departure(machine.tenant, stay.added)
  was_here = covers(stay, machine.mac, version)
  is_open = departure.version > version and not @failures.has(departure.to, departure.generation)
  if was_here and is_open { departure } else { none }
}

// The machine that a version added or brought here, if that has had another address, or else
// whichever is attached by this one.
spec fn Host.attached_as(self, machine: Machine, version: Version) -> Machine? {
  if @new_macs.macs.get((machine.tenant, version)) is some(mac) {
    return Machine { ..machine, mac }
  }

  if @has(machine) { machine } else { none }
}

// Whether this is now the departure of the machine that a version added, and no other has changed.
spec fn Host.sets_departure(
  self,
  before: Host,
  tenant: Tenant,
  added: Version,
  departure: Departure?,
) -> Bool {
  every owner: Tenant {
    every other: Version {
      kept = before.last_departure(owner, other)
      @last_departure(owner, other)
        == if (owner, other) == (tenant, added) { departure } else { kept }
    }
  }
}

// Whether both of a guest's versions now lead to this address, and no other has changed.
spec fn Host.sets_new_mac(self, before: Host, guest: Guest, mac: Mac?) -> Bool {
  every key: (Tenant, Version) {
    is_own = key.0 == guest.machine.tenant and (key.1 == guest.added or key.1 == guest.version)
    @new_macs.macs.get(key) == if is_own { mac } else { before.new_macs.macs.get(key) }
  }
}

// Whether those of a guest's versions that are older than its address now lead to it, and no other
// has changed.
spec fn Host.adds_new_mac(self, before: Host, guest: Guest) -> Bool {
  every key: (Tenant, Version) {
    is_own = key.0 == guest.machine.tenant and (key.1 == guest.added or key.1 == guest.version)
    kept = before.new_macs.macs.get(key)
    @new_macs.macs.get(key)
      == if is_own and key.1 < guest.named { some(guest.machine.mac) } else { kept }
  }
}

// Whether it has the same record of the machines that left.
spec fn Host.relays_same(self, before: Host) -> Bool {
  every tenant: Tenant {
    @stays(tenant) == before.stays(tenant) and every added: Version {
      @last_departure(tenant, added) == before.last_departure(tenant, added)
    }
  }
}
