// Which hosts have failed, as the directory has declared or as one host has been told.

import ./address { Generation, HostAddress }

// Says that a host has failed. The directory numbers all its failures in order, from 1.
pub data Notice { host: HostAddress, generation: Generation, number: Size }

pub type Failures {
  // The highest number of any notice. A host may not have had all those below it.
  pub readonly newest: Size,
  // A host is only replaced after it fails, so an address's last notice covers the earlier ones.
  notices: Map<HostAddress, Notice>,
}

pub fn Failures.new() -> Failures { Failures { newest: 0, notices: Map() } }

pub fn Failures.last_notice(self, host: HostAddress) -> Notice? { @notices.get(host) }

pub fn Failures.has(self, host: HostAddress, generation: Generation) -> Bool {
  @notices.get(host) is some(last) and generation <= last.generation
}

pub fn Failures.learn(edit self, notice: Notice) {
  @newest = max(@newest, notice.number)
  if not @has(notice.host, notice.generation) { @notices[notice.host] = notice }
}
