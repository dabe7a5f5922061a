// A whole provider in one value: a directory, its hosts, and simulated wires between them.
//
// Packets wait on the wires until you call `step` or `settle`, so machines can move while frames
// are on their way. Hosts reach the directory at once, and only when they have to.

pub module

import random
import ./overlay {
  Change, Directory, DirectoryError, Guest, Host, HostAddress, HostOptions, Links, Mac, Machine,
  StartError, Undelivered,
}

pub type Chance = F64 where 0.0 <= it <= 1.0

// What the wires do to each packet. The same seed and the same calls give the same run.
pub data Faults {
  loss: Chance = 0.0,
  duplication: Chance = 0.0,
  reorders: Bool = false,
  seed: u64 = 0,
}

pub data Delivery { to: Machine, frame: List<u8> }

// Counts of packets: those that hosts put on the wires, those that the wires lost, and those that
// were dropped because no machine had their address, or they were to or from a failed host.
pub data Traffic { transmitted: Size = 0, lost: Size = 0, dropped: Size = 0 }

pub type SendError = no_such_sender | no_such_destination | too_short

pub SendError is Shown {
  fn text(self) -> Text {
    match self {
      :no_such_sender => "the sender isn't on the network"
      :no_such_destination => "the sender's tenant has no machine with that address"
      :too_short => "the packet has no Ethernet header after its reserved space"
    }
  }
}

type InFlight { from: HostAddress, to: HostAddress, packet: List<u8> }

type Wires {
  faults: Faults,
  rng: random.Rng,
  // The host that's using the wires, which Links doesn't say.
  user: HostAddress = 0,
  in_flight: Deque<InFlight> = Deque(),
  deliveries: List<Delivery> = [],
  traffic: Traffic = Traffic {},
}

Wires is Links {
  fn transmit(edit self, to: HostAddress, packet: [u8]) {
    @traffic.transmitted += 1
    if @rng.chance(@faults.loss) {
      @traffic.lost += 1
      return
    }

    copies = if @rng.chance(@faults.duplication) { 2 } else { 1 }
    for _ in 0..copies { @in_flight.push_back(InFlight { from: @user, to, packet }) }
  }

  fn deliver(edit self, to: Machine, frame: [u8]) { @deliveries.push(Delivery { to, frame }) }
}

fn Wires.next_arrival(edit self) -> InFlight? {
  oldest = try @in_flight.pop_front()
  pick = if @faults.reorders { @rng.below(@in_flight.size + 1) } else { 0 }
  if pick == 0 { oldest } else { replace(edit @in_flight[pick - 1], oldest) }
}

fn Wires.cut_off(edit self, host: HostAddress) {
  waiting = @in_flight.size
  @in_flight.retain(packet => packet.from != host and packet.to != host)
  @traffic.dropped += waiting - @in_flight.size
}

pub type Network {
  directory: Directory,
  hosts: Map<HostAddress, Host>,
  host_options: HostOptions,
  wires: Wires,
}

pub fn Network.new(
  faults: Faults = Faults {},
  host_options: HostOptions = HostOptions {},
) -> Network {
  Network {
    directory: Directory(),
    hosts: Map(),
    host_options,
    wires: Wires { faults, rng: random.new(faults.seed) },
  }
}

// Starts a machine. A host joins the network when it's first given one.
pub fn Network.add(edit self, machine: Machine, host: HostAddress) fails DirectoryError {
  @attach(@directory.add(machine, host))

  // A new machine has no old host to correct those who broadcast, so they have to be told.
  audience = @directory.audience(machine.tenant)
  for member in audience.hosts {
    @host(member).learn_version(machine.tenant, audience.version)
  }
}

// Moves a machine, and tells only its old host and its new one.
pub fn Network.move(edit self, machine: Machine, to: HostAddress) fails DirectoryError {
  from = @host_of(machine) else fail :no_such_machine
  @hand_over(from, @directory.move(machine, to))
}

pub fn Network.remove(edit self, machine: Machine) fails DirectoryError {
  from = @host_of(machine) else fail :no_such_machine
  @hand_over(from, @directory.remove(machine))
}

// Gives a running machine a new address, and tells only its host.
pub fn Network.change_mac(edit self, machine: Machine, to: Mac) fails DirectoryError {
  change = @directory.change_mac(machine, to)
  @host(change.host).change_mac(change) catch _ { panic("the directory and the host agree") }
}

// Stops a host and tells the others. Returns its machines, which are lost, in order of tenant and
// then address. None is ever in doubt, since a move here takes all its steps at once.
pub fn Network.fail_host(edit self, host: HostAddress) -> List<Machine> {
  // If none is running there, the address's first host has either failed or yet to join.
  generation = @hosts.swap_remove(host)?.generation else 0
  declaration = @directory.declare_failed(host, generation) catch _ {
    panic("a host that's running, or an address's first, can be declared")
  }

  for _, edit other in @hosts { other.learn_failure(declaration.notice) }
  @wires.cut_off(host)
  declaration.lost
}

// Starts an empty host at an address whose host has failed, or that has had none.
pub fn Network.replace_host(edit self, host: HostAddress) fails StartError { @start_host(host) }

pub fn Network.host_of(self, machine: Machine) -> HostAddress? { @directory.locate(machine)?.host }

// Sends a packet, such as one from `overlay.new_packet`, from whichever host has the sender.
pub fn Network.send(edit self, sender: Machine, edit packet: [u8]) fails SendError {
  at = @host_of(sender) else fail :no_such_sender
  edit host = @hosts.get(at) else panic("a machine's host has joined")
  @wires.user = at
  with Links = edit @wires {
    try_with_lookup(@directory, edit host, (edit it) => it.send(sender, edit packet))
  } catch e {
    match e {
      :needs_location(_) => fail :no_such_destination
      :malformed => fail :too_short
      :needs_audience(_) | :not_attached | :wrong_host | :from_failed_host | :to_failed_host =>
        panic("the directory and the host agree")
    }
  }
}

// Carries one packet to its host. Returns false if the wires were empty.
pub fn Network.step(edit self) -> ignorable Bool {
  var arrival = @wires.next_arrival() else return false
  edit host = @hosts.get(arrival.to) else panic("packets go to hosts that are running")
  @wires.user = arrival.to
  with Links = edit @wires {
    try_with_lookup(@directory, edit host, (edit it) => it.receive(edit arrival.packet))
  } catch e {
    if e is not :needs_location(_) | :from_failed_host {
      panic("these wires don't damage or misdirect packets")
    }

    @wires.traffic.dropped += 1
  }

  true
}

// Carries packets until the wires are empty.
pub fn Network.settle(edit self) {
  while @step() {}
}

// Removes and returns the frames that have reached machines, in the order that they arrived.
pub fn Network.take_deliveries(edit self) -> List<Delivery> { replace(edit @wires.deliveries, []) }

pub fn Network.traffic(self) -> Traffic { @wires.traffic }

fn Network.host(self, at: HostAddress) -> edit Host {
  @hosts.get(at) else panic("a machine's host has joined")
}

fn Network.start_host(edit self, at: HostAddress) fails StartError {
  @hosts[at] = Host(@directory.start_host(at), @host_options)
}

fn Network.attach(edit self, take guest: Guest) {
  at = guest.host
  if not @hosts.has(at) {
    @start_host(at) catch _ { panic("the address has had no host") }
  }

  @host(at).attach(guest) catch _ { panic("the directory and the host agree") }
}

fn Network.hand_over(edit self, from: HostAddress, next: Change) {
  leaving = @host(from).detach(next) catch _ { panic("the directory and the host agree") }
  if take leaving is some(guest) { @attach(guest) }

  tenant = next.machine.tenant
  for host in @directory.finish(next) {
    @host(host).learn_version(tenant, @directory.version(tenant))
  }
}

// Makes a call on a host. If that needs a lookup, it's answered, and the call is made once more.
fn try_with_lookup(directory: Directory, edit host: Host, call: fn(edit Host) fails Undelivered)
    fails Undelivered {
  call(edit host) catch problem {
    if not look_up(problem, directory, edit host) { fail problem }
    call(edit host)
  }
}

// Tells a host what it was missing, and returns whether its packet is worth another try.
fn look_up(problem: Undelivered, directory: Directory, edit host: Host) -> Bool {
  match problem {
    :needs_location(machine) => {
      host.learn(directory.locate(machine) else return false)
      true
    }
    :needs_audience(tenant) => {
      host.learn_audience(directory.audience(tenant))
      true
    }
    :not_attached | :malformed | :wrong_host | :from_failed_host | :to_failed_host => false
  }
}
