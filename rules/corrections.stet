// Senders are corrected. A host that has newer news than a packet did tells the packet's origin
// what it knows.
//
// Its claims are under this file's name in Host and `receive`.

part of overlay

spec fn is_correction(packet: [u8]) -> Bool {
  headers.parse(packet) is some(header) and header.kind is :moved(_, _) | :removed | :outdated
}

// The location that a correction reports.
spec fn news_in(header: Header) -> Location? {
  Header { machine, version, .. } = header
  match header.kind {
    :moved(host, generation) => Location { machine, host, generation, version }
    :removed => Location { machine, host: none, version }
    :unicast(_) | :broadcast(_) | :relayed(_) | :outdated => none
  }
}

// A sender is corrected if its frame's machine has moved or been removed, or if its broadcast had
// to be relayed, or came by an old audience to a host with none of its tenant's machines.
spec fn Host.owes_correction(self, came: Header) -> Bool {
  tenant = came.machine.tenant
  has_left = @receiver(came) is none and (@locate(came.machine)?.version else 0) > came.version
  came.origin != @address and match came.kind {
    :unicast(_) => has_left
    :relayed(_) => has_left or @relays(came)
    :broadcast(_) =>
      @relays(came) or (not @serves(tenant) and @newest_version(tenant) > came.version)
    :moved(_, _) | :removed | :outdated => false
  }
}

// Whether what's sent in answer to a packet goes to the host in its header, and is true if it's a
// correction.
spec fn Host.is_true_answer(self, packet: [u8], sent: [u8], to: HostAddress) -> Bool {
  headers.parse(packet) is some(came)
    and headers.parse(sent) is some(went)
    and went.to == to
    and if is_correction(sent) { @may_correct(came, went) }
}

// Whether a correction goes to a packet's origin, and says what this host knows.
spec fn Host.may_correct(self, came: Header, went: Header) -> Bool {
  tenant = came.machine.tenant
  (went.to, went.origin) == (came.origin, @address)
    and (came.kind is :broadcast(_)
      or went.machine == came.machine
      or any stay in @stays(tenant) { @relayed_copy(came, stay)?.machine == went.machine })
    and if went.kind is :outdated {
      came.kind is :broadcast(_) and not @serves(tenant) and went.version == @newest_version(tenant)
    } else {
      // A removal names no host, so its generation means nothing.
      @locate(went.machine) is some(known)
        and news_in(went)
          == if known.host is none { Location { ..known, generation: 0 } } else { known }
    }
}

spec fn was_corrected(host: HostAddress) -> Bool {
  any Links.transmit(to, sent) returned _ { to == host and is_correction(sent) }
}

spec fn sent_only_corrections() -> Bool {
  every Links.transmit(_, sent) returned _ { is_correction(sent) }
}

// Whether any of a tenant's machines is attached.
spec fn Host.serves(self, tenant: Tenant) -> Bool {
  @segments.get(tenant) is some(segment) and not segment.guests.is_empty()
}
