// The calls that change which machines a host has, or by what addresses.

part of overlay

// Connects a machine that the directory has placed on this host.
pub fn Host.attach(edit self, take guest: Guest) fails Refusal {
  claim never panics

  spec is_for_here = (old guest.host, old guest.generation) == (old @address, old @generation)
  claim succeeds == (is_for_here and not (old self).has(old guest.machine))
  claim if fails Refusal { guest: kept, reason } {
    identical(kept, old guest)
      and identical(self, old self)
      and reason == if is_for_here { :address_attached } else { :wrong_host }
  }

  claim if succeeds {
    @guest(old guest.machine) is some(here) and identical(here, old guest)
  }

  claim if succeeds {
    @has_learned(old self, Location {
      machine: old guest.machine,
      host: @address,
      generation: @generation,
      version: old guest.version,
    })
  }

  // Broadcasts go on following every other machine that left, even one that had this address.
  claim if succeeds {
    @sets_departure(old self, old guest.machine.tenant, old guest.added, none)
  }

  claim every tenant: Tenant { @stays(tenant) == (old self).stays(tenant) }

  // If it has had another address, a broadcast that was relayed to an earlier stay still finds it.
  claim if succeeds { @adds_new_mac(old self, old guest) }
  claim @leaves_others(old self, old guest.machine)

  if not @is_host_for(guest) { fail Refusal { guest, reason: :wrong_host } }
  if @has(guest.machine) { fail Refusal { guest, reason: :address_attached } }

  machine = guest.machine
  location = Location {
    machine,
    host: guest.host,
    generation: guest.generation,
    version: guest.version,
  }

  edit segment = segment_for(edit @segments, machine.tenant, @generation)
  segment.trail.remove_departure(guest)
  @new_macs.add(guest)
  segment.guests[machine.mac] = guest
  @attached.add(machine)
  @learn(location)
}

// Disconnects a machine that the directory has moved or removed, and remembers where it went.
// Returns the Guest to attach to its next host, or none if it was removed. Once any Guest is
// attached, give the same change to the directory's `finish`.
pub fn Host.detach(edit self, next: Change) -> Guest? fails DetachError {
  claim if fails { identical(self, old self) } else { not @has(next.machine) }
  claim succeeds
    == ((old self).guest(next.machine) is some(was)
      and was.added == next.added
      and was.version < next.version
      and not @names_failed(next.location()))
  claim if succeeds {
    @has_learned(old self, next.location()) and result?.host == next.host
  }

  claim if succeeds and result is some(leaving) {
    (old self).guest(next.machine) is some(was)
      and leaving.awaits_same(was)
      and (leaving.machine, leaving.added, leaving.generation, leaving.version)
        == (was.machine, was.added, next.generation, next.version)
  }

  // Broadcasts follow it from now on, and still follow those that left before, and no others.
  claim if succeeds and (old self).guest(next.machine) is some(was) {
    departure = if next.host is some(to) and to != @address {
      some(Departure {
        to,
        generation: next.generation,
        version: next.version,
        mac: was.machine.mac,
      })
    } else {
      (old self).last_departure(next.machine.tenant, was.added)
    }

    @sets_departure(old self, next.machine.tenant, was.added, departure)
  }

  claim if succeeds and (old self).guest(next.machine) is some(was) {
    ended = Stay {
      mac: was.machine.mac,
      named: was.named,
      added: was.added,
      version: was.version,
      left: next.version,
    }

    every tenant: Tenant {
      every stay: Stay {
        is_new = tenant == next.machine.tenant and stay == ended and next.host is not none
        @stays(tenant).count_of(stay) == (old self).stays(tenant).count_of(stay) + Int(is_new)
      }
    }
  }

  claim if succeeds and (old self).guest(next.machine) is some(was) {
    @sets_new_mac(old self, was, none)
  }

  claim @leaves_others(old self, next.machine)

  mac = next.machine.mac
  edit segment = @segments.get(next.machine.tenant) else fail :not_attached
  if segment.guests.get(mac) is some(here) {
    if next.added != here.added { fail :not_attached }  // Another machine has its address here.
    if next.version <= here.version { fail :stale }
    if next.host is some(host) and @failures.has(host, next.generation) { fail :host_failed }
  }

  var guest = segment.guests.swap_remove(mac) else fail :not_attached

  // These are `learn`'s steps. It can't be called here, since Host's claims don't hold without
  // them.
  segment.newest_version = max(segment.newest_version, next.version)
  @cache.learn(next.location())
  @attached.swap_remove(next.machine)
  @new_macs.remove(guest)

  // Nothing has to follow a machine that was removed.
  to = try next.host
  segment.trail.end_stay(guest, left: next.version)
  guest.place_on(to, next.generation, next.version)
  if to != @address { segment.trail.add_departure(guest) }
  guest
}

// Undoes this host's `detach` of a machine whose destination has failed. Don't finish that move
// first. Afterward, call it off or send the machine elsewhere.
pub fn Host.take_back(edit self, take guest: Guest) fails Refusal {
  claim never panics

  spec returning = old guest.machine
  spec has_left = any stay in (old self).stays(returning.tenant) { stay.left == old guest.version }
  spec is_told = (old @failures).has(old guest.host, old guest.generation)
  claim if not has_left {
    fails Refusal { reason: :not_from_here, .. }
  } else if not is_told {
    fails Refusal { reason: :no_notice, .. }
  } else if @knows_it_failed() {
    fails Refusal { reason: :own_notice, .. }
  } else if (old self).has(returning) {
    fails Refusal { reason: :address_attached, .. }
  } else {
    succeeds
  }

  claim if fails Refusal { guest: kept, .. } {
    identical(kept, old guest) and identical(self, old self)
  }

  // It's the same machine, and awaits the same broadcasts.
  claim if succeeds {
    @guest(returning) is some(here)
      and here.awaits_same(old guest)
      and (here.added, here.named) == (old guest.added, old guest.named)
      and (here.host, here.generation) == (@address, @generation)
  }

  // The stay that the move ended goes on, and no other has changed.
  claim if succeeds and @guest(returning) is some(here) {
    any resumed in (old self).stays(returning.tenant) {
      (resumed.version, resumed.left) == (here.version, old guest.version) and every owner: Tenant {
        every stay: Stay {
          is_resumed = owner == returning.tenant and stay == resumed
          @stays(owner).count_of(stay) == (old self).stays(owner).count_of(stay) - Int(is_resumed)
        }
      }
    }
  }

  // Broadcasts no longer follow it to the failed host, and still follow the others that left.
  claim if succeeds {
    @sets_departure(old self, returning.tenant, old guest.added, none)
  }

  // A relayed broadcast finds it again, if its address is newer than the version that's followed.
  claim if succeeds and @guest(returning) is some(here) { @adds_new_mac(old self, here) }
  claim identical(@cache, old @cache) and @leaves_others(old self, returning)

  Machine { tenant, mac } = guest.machine
  has_own_notice = @has_own_notice()
  edit segment = @segments.get(tenant) else fail Refusal { guest, reason: :not_from_here }
  at = segment.trail.find_ended_at(guest.version)
    else fail Refusal { guest, reason: :not_from_here }
  if not @failures.has(guest.host, guest.generation) { fail Refusal { guest, reason: :no_notice } }
  if has_own_notice { fail Refusal { guest, reason: :own_notice } }
  if segment.guests.has(mac) { fail Refusal { guest, reason: :address_attached } }

  // The host still knows of the move, as it would if it had looked the machine up.
  stay = segment.trail.resume_stay(at)
  segment.trail.remove_departure(guest)
  guest.place_on(@address, @generation, stay.version)
  @new_macs.add(guest)
  @attached.add(guest.machine)
  segment.guests[mac] = guest
}

// Gives a machine the address that the directory has recorded. It stays attached, and its old
// address is then treated like a removed machine's. No other host has to be told.
pub fn Host.change_mac(edit self, change: MacChange) fails MacChangeError {
  claim succeeds
    == ((old self).guest(change.machine) is some(was)
      and (was.added, @address, @generation) == (change.added, change.host, change.generation)
      and was.named < change.version
      and not (old self).has(change.renamed()))
  claim if fails { identical(self, old self) }

  // It's attached by just its new address, and is otherwise as it was. Relayed broadcasts find it.
  spec wanted = Machine { tenant: change.machine.tenant, mac: change.mac }
  claim if succeeds { @has(wanted) and not @has(change.machine) }
  claim if succeeds and (old self).guest(change.machine) is some(was) {
    @guest(wanted) is some(now)
      and now.awaits_same(was)
      and (now.added, now.named, now.version) == (was.added, change.version, was.version)
      and @sets_new_mac(old self, was, change.mac)
  }

  claim every other: Machine {
    other == change.machine or other == wanted or identical(@guest(other), (old self).guest(other))
  }

  // The host learns that the old address is gone and the new one is here, and nothing else.
  claim if succeeds {
    @has_noted(old self, wanted.tenant, change.version) and every other: Machine {
      gone = Location { machine: other, host: none, version: change.version }
      @locate(other)
        == if other == change.machine and (old self).is_news(gone) {
          some(gone)
        } else if other == wanted and (old self).is_news(gone) {
          some(Location { ..gone, host: @address, generation: @generation })
        } else {
          (old self).locate(other)
        }
    }
  }

  MacChange { machine, mac, added, host, generation, version } = change
  renamed = change.renamed()
  here = @guest(machine) else fail :not_attached
  if added != here.added or (host, generation) != (@address, @generation) { fail :not_attached }
  if version <= here.named { fail :stale }
  if @has(renamed) { fail :address_attached }

  edit segment = @segments.get(machine.tenant) else panic("an attached machine is in a segment")
  var guest = segment.guests.swap_remove(machine.mac) else panic("it was just found")
  guest.change_mac(mac, version)
  @new_macs.update(guest)
  segment.guests[mac] = guest
  @attached.swap_remove(machine)
  @attached.add(renamed)
  @learn(Location { machine, host: none, version })
  @learn(Location { machine: renamed, host, generation, version })
}
