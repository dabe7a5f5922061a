// Which hosts have failed, as the directory has declared or as one host has been told.

import ./address { Generation, HostAddress }

// Says that a host has failed. The directory numbers all its failures in order, from 1.
pub data Notice { host: HostAddress, generation: Generation, number: Size }

pub type Failures {
  // The highest number of any notice. A host may not have had all those below it.
  pub readonly newest: Size,
  // A host is only replaced after it fails, so an address's last notice covers the earlier ones.
  notices: Map<HostAddress, Notice>,
}
  claim every host, notice in @notices { notice.host == host and notice.number <= @newest }

pub fn Failures.new() -> Failures { Failures { newest: 0, notices: Map() } }

pub fn Failures.last_notice(self, host: HostAddress) -> Notice? { @notices.get(host) }

pub fn Failures.has(self, host: HostAddress, generation: Generation) -> Bool {
  @notices.get(host) is some(last) and generation <= last.generation
}

pub fn Failures.learn(edit self, notice: Notice) {
  claim @adds_only(old self, notice)
  claim @newest == max(old @newest, notice.number)

  @newest = max(@newest, notice.number)
  if not @has(notice.host, notice.generation) { @notices[notice.host] = notice }
}

// Whether it has added the notice's host and those that had its address before, and nothing else
// has changed.
pub spec fn Failures.adds_only(self, before: Failures, notice: Notice) -> Bool {
  every host: HostAddress {
    every generation: Generation {
      is_named = host == notice.host and generation <= notice.generation
      @has(host, generation) == (is_named or before.has(host, generation))
    }
  }
}
