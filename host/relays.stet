// Sending a broadcast after the machines that have left. trail.stet explains the steps.

part of overlay

// Sends a broadcast on to each machine that was here when its audience was drawn up, and has since
// left. Each copy names its machine and follows only that one, so it never fans out again. The
// sender is corrected if there are any, or if this host may have left the audience.
fn Host.relay_and_correct(self, header: Header, serial: u64, edit packet: [u8]) {
  require packet.size >= headroom
  proved require header.kind == :broadcast(serial)

  claim @sent_every_copy(header)
  claim if @owes_correction(header) { was_corrected(header.origin) }
  claim Links.deliver never called

  tenant = header.machine.tenant
  segment = @segments.get(tenant) else return
  ended = segment.trail.ended_since(header.version)
  var has_relayed = false
  for at, stay in ended {
    invariant not has_relayed or header.origin == @address or was_corrected(header.origin)
    invariant every done in ended[..at] {
      if @relayed_copy(header, done) is some(went) { has_relayed and was_sent(went) }
    }

    departure = segment.trail.departure_after(stay, header.version, @failures) else continue
    @relay(Header { ..header, kind: :relayed(serial) }, departure, edit packet)
    has_relayed = true
  }

  // An audience may include a host whose machines were removed, or were already moving when it was
  // drawn up, and then no relay corrects the sender.
  version = segment.newest_version
  if not has_relayed and segment.guests.is_empty() and version > header.version {
    @correct(header, :outdated, version)
  }
}

// Corrects the host that sent a broadcast, and passes it to where a machine went from here. The
// newest location won't do, since the machine may not have made that move yet, and may never.
fn Host.relay(self, header: Header, departure: Departure, edit packet: [u8]) {
  require packet.size >= headroom

  machine = Machine { ..header.machine, mac: departure.mac }
  @correct_origin(Header { ..header, machine })
  transmit(Header { ..header, machine, to: departure.to, version: departure.version }, edit packet)
}

// Finds how the machine that a version placed here has since left for another host.
fn Host.departure(self, machine: Machine, version: Version) -> Departure? {
  claim match result {
    some(_) => any stay in @stays(machine.tenant) { @follows(machine, version, stay) == result }
    none => every stay in @stays(machine.tenant) { @follows(machine, version, stay) is none }
  }

  segment = try @segments.get(machine.tenant)
  for stay in segment.trail.ended_since(version) {
    if not stay.is_meant_by(machine.mac, version) { continue }
    if segment.trail.departure_after(stay, version, @failures) is some(departure) {
      return departure
    }
  }

  none
}

// The attached machine that a relayed copy is for, by the address that it has now.
fn Host.hearer(self, machine: Machine, version: Version) -> Machine? {
  claim if result is some(found) { found.tenant == machine.tenant and @has(found) }
  claim if any stay in @stays(machine.tenant) { covers(stay, machine.mac, version) } {
    any stay in @stays(machine.tenant) {
      covers(stay, machine.mac, version) and result == @attached_as(machine, stay.added)
    }
  } else {
    result == @attached_as(machine, version)
  }

  var hearer = machine
  if not @new_macs.is_empty() and @segments.get(machine.tenant) is some(segment) {
    // If the stay that the copy was sent to has ended, the machine may have come back.
    ended =
      segment.trail.ended_since(version).first_where(stay => stay.is_meant_by(machine.mac, version))
    hearer.mac = @new_macs.get(machine.tenant, ended?.added else version) else machine.mac
  }

  if @has(hearer) { hearer } else { none }
}
