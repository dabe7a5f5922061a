// Old news never wins. A host only replaces a location or an audience with a newer one, and keeps
// each newer one that it's given.
//
// Its claims are under this file's name in Host and `receive`, and on LocationCache, `learn`,
// `learn_version`, `learn_audience` and the calls in host/machines.stet. Directory claims that its
// versions only rise.

part of overlay

spec fn Host.audience(self, tenant: Tenant) -> Audience? { @segments.get(tenant)?.audience }

spec fn Host.newest_version(self, tenant: Tenant) -> Version {
  @segments.get(tenant)?.newest_version else 0
}

// Two audiences with one version have the same hosts, but the later one has seen more failures.
spec fn is_newer(audience: Audience, other: Audience) -> Bool {
  audience.version > other.version
    or (audience.version == other.version and audience.failures > other.failures)
}

spec fn Host.is_news(self, location: Location) -> Bool {
  if @locate(location.machine) is some(known) { location.version > known.version }
}

// Whether it has noted a location's version, kept the location if that was news, and kept no other.
spec fn Host.has_learned(self, before: Host, location: Location) -> Bool {
  @has_noted(before, location.machine.tenant, location.version) and every machine: Machine {
    is_replaced = machine == location.machine and before.is_news(location)
    @locate(machine) == if is_replaced { some(location) } else { before.locate(machine) }
  }
}

// Whether it has noted this version, and none that the directory may not have reached.
spec fn Host.has_noted(self, before: Host, tenant: Tenant, version: Version) -> Bool {
  every other: Tenant {
    known = before.newest_version(other)
    @newest_version(other) == if other == tenant { max(known, version) } else { known }
  }
}

// Whether it has noted a correction's version, and learned any location that it reports.
spec fn Host.has_taken(self, before: Host, correction: Header) -> Bool {
  @has_noted(before, correction.machine.tenant, correction.version)
    and if news_in(correction) is some(location) { @has_learned(before, location) }
}

// Whether it would send every packet where it did before.
spec fn Host.routes_same(self, before: Host) -> Bool {
  identical(@cache, before.cache)
    and identical(@attached, before.attached)
    and identical(@new_macs, before.new_macs)
    and identical(@failures, before.failures)
    and @relays_same(before)
    and every tenant: Tenant {
      @audience(tenant) == before.audience(tenant)
        and @newest_version(tenant) == before.newest_version(tenant)
    }
}
