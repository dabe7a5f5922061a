// What a host keeps, what holds across all its calls, and how it learns from the directory.

part of overlay

// One host's end of all the tunnels.
pub type Host {
  pub readonly address: HostAddress,
  pub readonly generation: Generation,
  options: HostOptions,
  segments: Map<Tenant, Segment>,
  // The guests of all the segments, so that a unicast frame finds its machine with one lookup.
  attached: Set<Machine>,
  new_macs: NewMacs,
  cache: LocationCache,
  failures: Failures,
}
  claim every machine: Machine { @attached.has(machine) == (@guest(machine) is not none) }
  claim every tenant, segment in @segments {
    every mac, guest in segment.guests { guest.machine == Machine { tenant, mac } }
  }
  // Only the calls in machines.stet change which machines are here, or by what addresses.
  claim every pub method except [attach, detach, take_back, change_mac] {
    @attached == old @attached and identical(@new_macs, old @new_macs)
  }

  // -- rules/failures.stet

  // Only `learn_failure` changes which hosts are shut out.
  claim every pub method except [learn_failure] { identical(@failures, old @failures) }
  // A host that has its own notice delivers and transmits nothing.
  claim every pub method {
    if (old self).knows_it_failed() { was_silent() }
  }

  // -- rules/broadcasts.stet

  // Its broadcasts have numbers that no other host at its address uses, and it never reuses one.
  claim every _, segment in @segments { headers.generation_in(segment.last_serial) == @generation }
  claim every pub method {
    every tenant: Tenant { @last_serial(tenant) >= (old self).last_serial(tenant) }
  }
  // A machine that stays on this host never forgets a broadcast that it has heard.
  claim every pub method { @remembers(old self) }
  // What a host learns costs its machines no broadcast.
  claim every pub method except [attach, detach, take_back, change_mac, send, receive] {
    every machine: Machine { identical(@guest(machine), (old self).guest(machine)) }
  }

  // -- rules/relays.stet

  // Only `attach`, `detach` and `take_back` change the record of the machines that left.
  claim every pub method except [attach, detach, take_back] { @relays_same(old self) }
  // A version only leads to the machine that it added or brought here.
  claim every key, mac in @new_macs.macs {
    @guest(Machine { tenant: key.0, mac }) is some(guest)
      and (key.1 == guest.added or key.1 == guest.version)
  }

  // -- rules/corrections.stet

  // It knows of the move that ended each stay, so it has news for a sender who didn't.
  claim every tenant, segment in @segments {
    every stay in segment.trail.stays {
      @cache.get(Machine { tenant, mac: stay.mac }) is some(known) and known.version >= stay.left
    }
  }
  // It knows of each departure too, by the address that the machine left with.
  claim every tenant, segment in @segments {
    every _, left in segment.trail.departures {
      @cache.get(Machine { tenant, mac: left.mac }) is some(known) and known.version >= left.version
    }
  }

  // -- rules/news.stet

  // An older location never overwrites a newer one.
  claim every pub method { only_advanced(old @cache, @cache) }
  // Nor does an older audience, and a host never forgets that its audience is out of date.
  claim every pub method {
    every tenant: Tenant {
      if (old self).audience(tenant) is some(was) {
        @audience(tenant) is some(now) and (now == was or is_newer(now, was))
      }
    }
  }
  claim every pub method {
    every tenant: Tenant { @newest_version(tenant) >= (old self).newest_version(tenant) }
  }
  // Only `learn_audience` changes an audience.
  claim every pub method except [learn_audience] {
    every tenant: Tenant {
      if (old self).audience(tenant) is some(was) { @audience(tenant) == was }
    }
  }

// The part of one tenant's network that's on one host.
type Segment {
  guests: Map<Mac, Guest> = Map(),
  trail: Trail = Trail(),
  // The audience is out of date if it's older than a version or failure that this host knows of.
  audience: Audience,
  newest_version: Version = 0,
  last_serial: u64,
}

pub fn Host.new(take permit: Permit, options: HostOptions = HostOptions {}) -> Host {
  claim (result.address, result.generation) == (old permit.host, old permit.generation)
  claim identical(result.failures, old permit.failures)

  Host {
    address: permit.host,
    generation: permit.generation,
    options,
    segments: Map(),
    attached: Set(),
    new_macs: NewMacs(),
    cache: LocationCache(),
    failures: permit.failures,
  }
}

// Whether a Guest was sent to this host, and not to another or to one that this has replaced.
pub fn Host.is_host_for(self, guest: Guest) -> Bool {
  guest.host == @address and guest.generation == @generation
}

pub fn Host.has(self, machine: Machine) -> Bool { @attached.has(machine) }

// The newest location that this host has heard of, which may be out of date.
pub fn Host.locate(self, machine: Machine) -> Location? { @cache.get(machine) }

// Keeps a location if it's newer than the one that's known, and returns whether it was.
pub fn Host.learn(edit self, location: Location) -> ignorable Bool {
  claim result == (old self).is_news(location)
  claim @has_learned(old self, location)

  @learn_version(location.machine.tenant, location.version)
  @cache.learn(location)
}

// Notes that the directory has reached a version, so that a broadcast needs an audience at least as
// new. When you add a machine, call this on its tenant's audience, or their broadcasts may miss it.
// Also call it on each host that the directory's `finish` returns.
pub fn Host.learn_version(edit self, tenant: Tenant, version: Version) {
  claim @has_noted(old self, tenant, version) and identical(@cache, old @cache)

  edit segment = segment_for(edit @segments, tenant, @generation)
  segment.newest_version = max(segment.newest_version, version)
}

// Keeps an audience if it's newer than the one that's known, for a tenant that this host has heard
// of.
pub fn Host.learn_audience(edit self, take audience: Audience) {
  spec tenant = (old audience).tenant
  claim if (old self).audience(tenant) is some(was) {
    @audience(tenant) == if is_newer(old audience, was) { old audience } else { was }
  }

  claim identical(@cache, old @cache) and every other: Tenant {
    @newest_version(other) == (old self).newest_version(other)
      and (other == tenant or @audience(other) == (old self).audience(other))
  }

  edit segment = @segments.get(audience.tenant) else return
  known = (segment.audience.version, segment.audience.failures)
  if (audience.version, audience.failures) > known { segment.audience = audience }
}

// Shuts out a failed host, but not its replacement. Notices may come late, twice or out of order.
pub fn Host.learn_failure(edit self, notice: Notice) {
  claim @failures.newest == max(old @failures.newest, notice.number)
  claim @failures.adds_only(old @failures, notice)

  @failures.learn(notice)
}

// Whether this host has been told that it has failed itself.
fn Host.has_own_notice(self) -> Bool { @failures.has(@address, @generation) }

fn Host.guest(self, machine: Machine) -> edit Guest? {
  edit segment = try @segments.get(machine.tenant)
  segment.guests.get(machine.mac)
}

// A tenant's segment, which is made if the host hadn't heard of the tenant.
fn segment_for(
  edit segments: Map<Tenant, Segment>,
  tenant: Tenant,
  generation: Generation,
) -> edit Segment {
  segments.get_or_insert_by(tenant, () => Segment {
    audience: Audience { tenant, hosts: [], version: 0 },
    last_serial: headers.serial_before_first(generation),
  })
}
