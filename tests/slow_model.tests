// Takes the steps of many moves and removals one at a time and in any order, on wires that repeat
// and reorder packets. The model only knows which machines are attached where, and which have heard
// each broadcast.

import overlay {
  Guest, HostAddress, Location, Mac, Machine, Tenant, Version, frame_header_size, headroom,
}
import random
import ../helpers { Rack }

type Action =
  | add
  | record_move
  | record_removal
  | detach
  | attach
  | finish
  | tell
  | look_up
  | broadcast
  | carry
  | settle
  | repeat

// A machine, from when it's added until it's detached for good.
type Life {
  id: Int,
  machine: Machine,
  // The host that it's on, or on its way to.
  host: Int,
  in_transit: Guest?,
  // The changes that were recorded after the last one that it followed.
  orders: List<Location> = [],
}

fn Life.is_attached(self) -> Bool { @in_transit is none }
fn Life.is_removed(self) -> Bool { @orders.any(order => order.host is none) }

// The ids of the machines that have stayed attached since it was sent, and of those that know it.
data Broadcast { tenant: Tenant, stayed: Set<Int>, heard_by: Set<Int> }

type Trial {
  rack: Rack,
  rng: random.Rng,
  lives: List<Life> = [],
  last_id: Int = 0,
  // The changes that machines have followed, and the directory hasn't yet been told of.
  unfinished: List<Location> = [],
  // The hosts that have left an audience, and haven't yet been told.
  untold: List<(Int, Tenant, Version)> = [],
  sent: List<Broadcast> = [],
}

fn Trial.apply(edit self, action: Action) {
  at = if @lives.is_empty() { return @add() } else { @rng.below(@lives.size) }
  waiting = @rack.output.packets.size
  orders = @lives[at].orders.size
  match action {
    :add => @add()
    :record_move => @record(at, some(@any_host()))
    :record_removal => @record(at, none)
    :detach => if @lives[at].is_attached() and orders > 0 { @detach(at, @rng.below(orders)) }
    :attach => @attach(at)
    :finish => if not @unfinished.is_empty() { @finish() }
    :tell => if not @untold.is_empty() { @tell() }
    // Any host may hear of a move early, by looking the machine up for a unicast frame.
    :look_up => if @rack.directory.locate(@lives[at].machine) is not none {
      for host in 0..@rack.hosts.size {
        if @rng.chance(0.3) { @rack.look_up(@lives[at].machine, host) }
      }
    }
    :broadcast => if @lives[at].is_attached() { @broadcast(at) }
    :carry => if waiting > 0 { @carry(@rng.below(waiting)) }
    :settle => @settle()
    :repeat => if waiting > 0 {
      @rack.output.packets.push(@rack.output.packets[@rng.below(waiting)])
    }
  }
}

fn Trial.any_host(edit self) -> HostAddress { HostAddress(@rng.below(@rack.hosts.size)) }

// Few tenants and addresses, so that they overlap.
fn Trial.add(edit self) {
  machine = Machine { tenant: Tenant(@rng.below(2)), mac: Mac(@rng.below(3)) }
  if @lives.any(life => life.machine == machine and not life.is_removed()) { return }
  host = @any_host()
  guest = @rack.directory.add(machine, host)
  @rack.announce(machine.tenant)
  @last_id += 1
  @lives.push(Life { id: @last_id, machine, host: Int(host), in_transit: guest })
}

fn Trial.record(edit self, at: Int, to: HostAddress?) {
  edit life = @lives[at]
  if life.is_removed() { return }
  life.orders.push(match to {
    some(host) => @rack.directory.move(life.machine, host)
    none => @rack.directory.remove(life.machine)
  })
}

// Follows one of a machine's orders, which overtakes those before it.
fn Trial.detach(edit self, at: Int, order: Int) {
  edit life = @lives[at]
  next = life.orders[order]
  life.orders.remove_range(0, order + 1)
  life.in_transit = @rack.hosts[life.host].detach(next)
  @unfinished.push(next)
  for edit sent in @sent { sent.stayed.swap_remove(life.id) }
  if next.host is some(host) { life.host = Int(host) } else { _ = @lives.remove(at) }
}

// A machine has to wait while another with its address is on the host.
fn Trial.attach(edit self, at: Int) {
  edit life = @lives[at]
  if @rack.hosts[life.host].has(life.machine) { return }
  if life.in_transit.take() is some(guest) { @rack.attach(guest) }
}

fn Trial.finish(edit self) {
  change = @unfinished.remove(@rng.below(@unfinished.size))
  tenant = change.machine.tenant
  for host in @rack.directory.finish(change) {
    @untold.push((Int(host), tenant, @rack.directory.version(tenant)))
  }
}

fn Trial.tell(edit self) {
  (host, tenant, version) = @untold.remove(@rng.below(@untold.size))
  @rack.hosts[host].learn_version(tenant, version)
}

// Each frame's payload is its position in the list of those that were sent.
fn Trial.broadcast(edit self, at: Int) {
  Life { id, machine, host, .. } = @lives[at]
  @rack.broadcast_lazily(host, machine, u32(@sent.size).be_bytes())
  stayed = @lives.filter_map(life => {
    if life.machine.tenant == machine.tenant and life.is_attached() { some(life.id) } else { none }
  })

  @sent.push(Broadcast { tenant: machine.tenant, stayed: Set.of(stayed), heard_by: Set.of([id]) })
  @check_deliveries(host)
}

fn Trial.carry(edit self, at: Int) {
  host = Int(@rack.output.packets[at].0)
  @rack.carry_with_lookups(at)
  @check_deliveries(host)
}

fn Trial.check_deliveries(edit self, host: Int) {
  for (to, frame) in replace(edit @rack.output.frames, []) {
    hearer = @lives.first_where(
      life => life.machine == to and life.host == host and life.is_attached()
    ) else panic("a frame reached a machine that isn't attached")
    edit sent = @sent[frame.load_be32(frame_header_size)]
    expect to.tenant == sent.tenant and sent.heard_by.add(hearer.id)
  }

  on_wires = Set.of(
    @rack.output.packets.filter_map(((_, packet)) => packet.be32(headroom + frame_header_size))
  )
  for number, sent in @sent {
    expect on_wires.has(u32(number)) or sent.heard_by.has_all(sent.stayed)
  }
}

fn Trial.settle(edit self) {
  while not @rack.output.packets.is_empty() { @carry(@rng.below(@rack.output.packets.size)) }
}

// A run has spells with their own mixes of actions, some of which are left out. If machines were
// always being added, no host's audience would stay out of date for long.
fn run(seed: u64) -> Trial {
  // Machines meet on few hosts. Relays only matter on many, since few are soon all in the audience.
  var trial = Trial { rack: Rack(each(3, 8, 24)), rng: random.new(seed) }
  for _ in 0..12 {
    var mix: List<Action> = [:attach, :detach, :record_move]
    for action in Action.all { mix.grow_by([0, 0, 1, 4, 8][trial.rng.below(5)], action) }
    for _ in 0..80 { trial.apply(mix[trial.rng.below(mix.size)]) }
  }

  trial
}

test "a machine that stays attached hears each of its tenant's broadcasts once" (seed: u64) {
  var trial = run(seed)
  trial.settle()
}

// Carries out each machine's newest order. The oldest go first, which frees their addresses.
fn Trial.end_moves(edit self) {
  for id in @lives.map(life => life.id) {
    at = @lives.find_where(life => life.id == id) else panic("only earlier ones have been removed")
    @attach(at)
    last = @lives[at].orders.last() else continue
    if @lives[at].is_attached() {
      @detach(at, @lives[at].orders.size - 1)
      if last.host is not none { @attach(at) }
    } else {
      // A new machine has taken its place on the host, so it's removed without being attached.
      expect last.host is none
      @unfinished.push(last)
      _ = @lives.remove(at)
    }
  }

  while not @unfinished.is_empty() { @finish() }
  while not @untold.is_empty() { @tell() }
}

test "once moves are over, a host's second broadcast goes to just its tenant's hosts" (seed: u64) {
  var trial = run(seed)
  trial.end_moves()
  for at in 0..trial.lives.size {
    trial.broadcast(at)
    trial.settle()
    trial.broadcast(at)

    sender = trial.lives[at]
    hosts = Set.of(trial.lives.filter_map(life => {
      is_wanted = life.machine.tenant == sender.machine.tenant and life.host != sender.host
      if is_wanted { some(life.host) } else { none }
    }))

    expect trial.rack.waiting().sorted() == hosts.keys().sorted()
    for _ in 0..hosts.size { trial.carry(0) }
    expect trial.rack.waiting() == []
  }
}
