// The steps that runs.tests takes. Each acts on a real rack, and brings the model up to date.

import overlay {
  Change, Declaration, HostAddress, Mac, MacChange, Machine, Tenant, Version, headroom, new_packet,
}
import random
import ../../helpers { Rack }
import ./checks { check_deliveries, check_refusal, check_sent }
import ./model { Broadcast, Handover, Life, Model, Origin, Unicast, unicast_number }

pub type Action =
  | add
  | reuse_address
  | record_move
  | record_removal
  | whole_move
  | doomed_move
  | record_mac
  | change_mac
  | whole_mac_change
  | detach
  | stray_orders
  | attach
  | finish
  | tell
  | look_up
  | broadcast
  | unicast
  | retry
  | carry
  | settle
  | repeat
  | crash
  | notify
  | replace_host

pub type Trial {
  pub readonly rack: Rack,
  pub readonly model: Model,
  pub rng: random.Rng,
  last_id: Int = 0,
  // Every change that was recorded.
  recorded: List<Change> = [],
  mac_changes: List<MacChange> = [],
  // The changes that machines have followed, and the directory hasn't yet been told of.
  unfinished: List<Change> = [],
  // The hosts that haven't yet been told that they've left an audience, or of a new machine.
  untold: List<(Int, Tenant, Version)> = [],
  // The packets that hosts have refused, to be tried again.
  held: List<(HostAddress, List<u8>)> = [],
}

pub fn Trial.new(host_count: Size, seed: u64) -> Trial {
  running = List.filled_by(host_count, host => host)
  Trial { rack: Rack(host_count), model: Model { running }, rng: random.new(seed) }
}

// Acts on a machine from this position on.
pub fn Trial.apply(edit self, action: Action, from: Int = 0) {
  if @model.lives.size <= from { return @add_any() }
  at = from + @rng.below(@model.lives.size - from)
  waiting = @rack.output.packets.size
  orders = @model.lives[at].orders.size
  match action {
    :add => @add_any()
    :reuse_address => @reuse_address(at)
    :record_move => @record(at, some(@any_host()))
    :record_removal => @record(at, none)
    :whole_move => @whole_move(at)
    :doomed_move => if @rng.chance(0.2) { @doomed_move(at) }
    :record_mac => @record_mac(at)
    :change_mac => @change_mac(at)
    :whole_mac_change => {
      @record_mac(at)
      @change_mac(at)
    }
    :detach => if @model.lives[at].is_attached() and orders > 0 { @detach(at, @rng.below(orders)) }
    :stray_orders => if @model.lives[at].is_attached() { @stray_orders(at) }
    :attach => {
      @offer(at, Int(@any_host()))
      @attach(at)
    }
    :finish => if not @unfinished.is_empty() { @finish() }
    :tell => if not @untold.is_empty() { @tell() }
    // Any host may hear of a move early, by looking the machine up for a unicast frame.
    :look_up => if @rack.directory.locate(@model.lives[at].listed()) is not none {
      for host in 0..@rack.hosts.size {
        if @rng.chance(0.3) { @rack.look_up(@model.lives[at].listed(), host) }
      }
    }
    :broadcast => if @model.lives[at].is_attached() { @broadcast(at) }
    :unicast => if @model.lives[at].is_attached() { @unicast(at, Mac(@rng.below(4))) }
    :retry => @retry()
    :carry => if waiting > 0 { @carry(@rng.below(waiting)) }
    :settle => @settle()
    :repeat => if waiting > 0 { @repeat(@rng.below(waiting)) }
    :crash => if @rng.chance(0.2) {
      hosts = [Int(@any_host()), @model.lives[at].host, @model.lives[at].trail.last() else 0]
      @crash(hosts[@rng.below(hosts.size)])
    }
    :notify if @model.failed.is_empty() or @rng.chance(0.2) => @notify_all()
    :notify => @notify(Int(@any_host()), @rng.below(@model.failed.size))
    :replace_host => @replace_host(@rng.below(@rack.hosts.size))
  }
}

fn Trial.any_host(edit self) -> HostAddress {
  HostAddress(@model.running[@rng.below(@model.running.size)])
}

// -- Adding, moving and removing machines

// Few tenants and addresses, so that they overlap.
fn Trial.add_any(edit self) {
  @add(Machine { tenant: Tenant(@rng.below(2)), mac: Mac(@rng.below(3)) }, @any_host())
}

// Its tenant's hosts are either told at once, or one at a time later on.
pub fn Trial.add(edit self, machine: Machine, host: HostAddress) {
  if @model.is_taken(machine) { return }
  guest = @rack.directory.add(machine, host)
  added = guest.added
  @model.used.add((machine.tenant, Int(host)))
  if @rng.chance(0.5) {
    @rack.announce(machine.tenant)
  } else {
    for member in @rack.directory.audience(machine.tenant).hosts {
      @untold.push((Int(member), machine.tenant, added))
    }
  }

  @last_id += 1
  @model.lives.push(Life { id: @last_id, machine, added, host: Int(host), in_transit: guest })
}

// Starts a new machine with a running one's address, on a host that relays to that one or that it's
// about to go to. By chance alone, the two would seldom meet.
fn Trial.reuse_address(edit self, at: Int) {
  Life { machine, trail, orders, .. } = @model.lives[at]
  if @model.lives[at].mac_change is not none { return }
  if @model.lives[at].is_removed() or @model.lives.count(life => life.machine == machine) > 1 {
    return
  }

  hosts =
    trail.last_items(2).map(host => HostAddress(host)) + orders.filter_map(order => order.host)
  host = @rng.choice(hosts.filter(host => @model.running.has(Int(host)))) else return
  @record(at, none)
  @add(machine, host)
  @attach(@model.lives.size - 1)
}

// Takes all the steps of a move, or of the oldest one that's recorded, so that a trail builds up.
fn Trial.whole_move(edit self, at: Int) {
  if not @model.lives[at].is_attached() or @model.lives[at].mac_change is not none { return }
  if @model.lives[at].orders.is_empty() { @record(at, some(@any_host())) }
  next = @model.lives[at].orders[0]
  if next.host is none or @model.dead_end(next) is not none { return }
  @detach(at, 0)
  @attach(at)
  @finish()
}

fn Trial.record(edit self, at: Int, to: HostAddress?) {
  edit life = @model.lives[at]
  if life.is_removed() or life.mac_change is not none { return }
  if to is some(host) { @model.used.add((life.machine.tenant, Int(host))) }
  order = match to {
    some(host) => @rack.directory.move(life.machine, host)
    none => @rack.directory.remove(life.machine)
  }

  life.orders.push(order)
  @recorded.push(order)
}

// Follows one of a machine's orders, which overtakes those before it.
fn Trial.detach(edit self, at: Int, order: Int) {
  next = @model.lives[at].orders[order]
  dead_end = @model.dead_end(next)
  from = @model.origin(@model.lives[at].host)
  edit life = @model.lives[at]
  if dead_end is some(target) and @model.known_failures.has((life.host, target)) {
    expect @rack.hosts[life.host].detach(next) fails :host_failed
    return
  }

  life.handover = Handover { from, order: next, overtaken: life.orders[..order] }
  life.orders.remove_range(0, order + 1)
  life.in_transit = @rack.hosts[life.host].detach(next)
  life.trail.push(life.host)
  @unfinished.push(next)
  for edit sent in @model.sent { sent.stayed.swap_remove(life.id) }
  if next.host is some(host) { life.host = Int(host) } else { _ = @model.lives.remove(at) }
  if dead_end is not none { @turn_back(at) }
}

// Gives a machine's host every order but those that the machine has yet to follow.
fn Trial.stray_orders(edit self, at: Int) {
  Life { machine, host, orders, .. } = @model.lives[at]
  for order in @recorded {
    if order.machine != machine or orders.has(order) { continue }
    expect @rack.hosts[host].detach(order) fails _
  }

  for change in @mac_changes {
    if @model.lives.any(life => life.mac_change == change and life.host == host) { continue }
    expect @rack.hosts[host].change_mac(change) fails _
  }
}

pub fn Trial.attach(edit self, at: Int) { @offer(at, @model.lives[at].host) }

// Any host may be asked to attach a Guest, or to take it back, at any time. Only its own does, and
// not while another machine has its address there. One that it left has to know of the failure.
fn Trial.offer(edit self, at: Int, host: Int) {
  has_room =
    host == @model.lives[at].host and @model.find_attached(@model.lives[at].machine, host) is none
  dead_end = if @model.lives[at].handover is some(handover) {
    @model.dead_end(handover.order)
  } else {
    none
  }

  is_told = dead_end is some(target) and @model.known_failures.has((host, target))
  edit life = @model.lives[at]
  if life.in_transit.take() is some(guest) {
    life.in_transit = @rack.offer_back(host, guest)?.guest
    expect life.is_attached() == (has_room and is_told)
  }

  if life.in_transit.take() is some(guest) {
    life.in_transit = @rack.offer(host, guest)?.guest
    expect life.is_attached() == (has_room and dead_end is none)
  }

  if life.is_attached() { life.handover = none }
}

fn Trial.finish(edit self) {
  change = @unfinished.remove(@rng.below(@unfinished.size))
  tenant = change.machine.tenant
  for host in @rack.directory.finish(change) {
    @untold.push((Int(host), tenant, @rack.directory.version(tenant)))
  }
}

fn Trial.tell(edit self) {
  (host, tenant, version) = @untold.remove(@rng.below(@untold.size))
  @rack.hosts[host].learn_version(tenant, version)
}

// -- Changing addresses

// It may take one more address than machines are added with, so that one is often free.
fn Trial.record_mac(edit self, at: Int) {
  Life { machine, added, orders, .. } = @model.lives[at]
  if @model.lives[at].is_removed() or @model.lives[at].mac_change is not none { return }
  mac = Mac(@rng.below(4))
  last =
    @recorded.last_where(order => (order.machine.tenant, order.added) == (machine.tenant, added))
  if @model.is_taken(Machine { ..machine, mac }) {
    expect @rack.directory.change_mac(machine, mac) fails :address_in_use
  } else if last is some(order) and (orders.has(order) or @unfinished.has(order)) {
    expect @rack.directory.change_mac(machine, mac) fails :unfinished_move
  } else {
    change = @rack.directory.change_mac(machine, mac)
    @model.lives[at].mac_change = change
    @mac_changes.push(change)
  }
}

fn Trial.change_mac(edit self, at: Int) {
  change = @model.lives[at].mac_change else return
  host = @model.lives[at].host
  if not @model.lives[at].is_attached() {
    expect @rack.hosts[host].change_mac(change) fails :not_attached
  } else if @model.find_attached(change.renamed(), host) is not none {
    expect @rack.hosts[host].change_mac(change) fails :address_attached
  } else {
    @rack.hosts[host].change_mac(change)
    @model.lives[at].machine = change.renamed()
    @model.lives[at].mac_change = none
  }
}

// -- Failing hosts

// Detaches a machine for a host that crashes just before or after.
pub fn Trial.doomed_move(edit self, at: Int) {
  Life { id, host, .. } = @model.lives[at]
  to = @any_host()
  orders = @model.lives[at].orders.size
  if @model.lives[at].is_attached() and Int(to) != host { @record(at, some(to)) }
  if @model.lives[at].orders.size == orders { return }
  is_declared_first = @rng.chance(0.5)
  if is_declared_first { @crash(Int(to)) }
  @detach(
    @model.lives.find_where(life => life.id == id) else panic("its own host is running"),
    orders,
  )
  if not is_declared_first { @crash(Int(to)) }
}

// Takes README.md's steps, though telling and replacing may be left for later. The packets that are
// on their way to the host reach its replacement, if it has one by then.
fn Trial.crash(edit self, host: Int) {
  if not @model.running.has(host) or @model.running.size == 1 { return }
  Declaration { lost, in_doubt, notice } = @rack.declare(host)
  @model.failed.push((@model.origin(host), notice))
  @model.running.retain(other => other != host)
  if @rng.chance(0.5) { @notify_all() }
  if @rng.chance(0.5) { @replace_host(host) }
  for (to, packet) in copy @held {
    if Int(to) == host { @model.drop(packet) }
  }

  @held.retain(((to, _)) => Int(to) != host)
  for edit sent in @model.sent {
    if @model.used.has((sent.tenant, host)) { sent.stayed.clear() }
  }

  for at in 0..@model.lives.size {
    if @model.lives[at].host == host { @turn_back(at) }
  }

  var stopped = List<Machine>()
  while @model.lives.find_where(life => life.host == host) is some(at) {
    machine = @model.lives[at].listed()
    stopped.push(machine)
    if @model.lives[at].is_removed() or in_doubt.has(machine) {
      @remove_without_detach(at)
    } else {
      expect lost.has(machine)
      _ = @model.lives.remove(at)
    }
  }

  for machine in stopped { @add(machine, @any_host()) }
}

// A machine's destination has failed. If the host that it left is running, and its move hasn't been
// finished, it's to go back there with the orders that it had.
fn Trial.turn_back(edit self, at: Int) {
  Handover { from, order, overtaken } = @model.lives[at].handover else return
  if from != @model.origin(from.host) or not @unfinished.has(order) { return }
  @unfinished.retain(other => other != order)
  edit life = @model.lives[at]
  life.orders = overtaken + [order] + life.orders
  life.host = from.host
}

fn Trial.remove_without_detach(edit self, at: Int) {
  @record(at, none)
  life = @model.lives.remove(at)
  @unfinished.push(life.orders.last() else panic("its removal is recorded"))
}

// A notice also covers the hosts that had the address before.
fn Trial.notify(edit self, host: Int, failure: Int) {
  (origin, notice) = @model.failed[failure]
  @rack.hosts[host].learn_failure(notice)
  for earlier in 0..=origin.earlier {
    @model.known_failures.add((host, Origin { ..origin, earlier }))
  }
}

pub fn Trial.notify_all(edit self) {
  for host in copy @model.running {
    for failure in 0..@model.failed.size {
      if not @model.known_failures.has((host, @model.failed[failure].0)) { @notify(host, failure) }
    }
  }
}

fn Trial.replace_host(edit self, host: Int) {
  if @model.running.has(host) { return }
  @rack.replace_host(host)
  @model.running.push(host)
  for (origin, _) in @model.failed { @model.known_failures.add((host, origin)) }
}

// -- Sending and carrying packets

// Each frame's payload is its position in the list of those that were sent.
pub fn Trial.broadcast(edit self, at: Int) {
  Life { id, machine, host, .. } = @model.lives[at]
  waiting = @rack.output.packets.size
  @rack.broadcast_lazily(host, machine, u32(@model.sent.size).be_bytes())
  check_sent(@model, @rack.output, host, from: waiting)
  is_mended = @model.is_mended(machine.tenant)
  stayed = @model.lives.filter_map(life => {
    is_known = not @untold.has((host, machine.tenant, life.added))
    is_owed = life.machine.tenant == machine.tenant and life.is_attached() and is_known
    if is_owed and is_mended { some(life.id) } else { none }
  })

  @model.sent.push(Broadcast {
    origin: @model.origin(host),
    tenant: machine.tenant,
    stayed: Set.of(stayed),
    heard_by: Set.of([id]),
  })

  check_deliveries(edit @model, edit @rack.output, host)
}

// These are numbered by their own list.
pub fn Trial.unicast(edit self, at: Int, mac: Mac) {
  Life { machine, host, .. } = @model.lives[at]
  to = Machine { ..machine, mac }
  payload = u32(@model.unicasts.size).be_bytes()
  waiting = @rack.output.packets.size
  if not @rack.send_with_lookups(host, machine, mac, payload) {
    return check_refusal(@model, to, host)
  }

  check_sent(@model, @rack.output, host, from: waiting)
  frame = copy new_packet(mac, machine.mac, 0x0800, payload)[headroom..]
  @model.unicasts.push(Unicast { origin: @model.origin(host), to, frame, copies: 1 })
  check_deliveries(edit @model, edit @rack.output, host)
}

fn Trial.repeat(edit self, at: Int) {
  (to, packet) = @rack.output.packets[at]
  if unicast_number(packet[headroom..]) is some(number) { @model.unicasts[number].copies += 1 }
  @rack.output.packets.push((to, packet))
}

pub fn Trial.retry(edit self) { @rack.output.packets.append(replace(edit @held, [])) }

pub fn Trial.carry(edit self, at: Int) {
  (host, came) = copy @rack.output.packets[at]
  others = @rack.output.packets.size - 1
  if not @model.running.has(Int(host)) {
    _ = @rack.output.packets.remove(at)
    return @model.drop(came)
  }

  if @model.origin_of(came[headroom..]) is some(origin)
      and @model.known_failures.has((Int(host), origin)) {
    expect @rack.carry_with_lookups(at) fails :from_failed_host
    expect @rack.output.packets.size == others and @rack.reached() == []
    return @model.drop(came)
  }

  if @rack.carry_with_lookups(at) is some(packet) {
    if unicast_number(packet[headroom..]) is some(number) {
      check_refusal(@model, @model.unicasts[number].to, Int(host))
    }

    @held.push((host, packet))
  }

  check_sent(@model, @rack.output, Int(host), from: others)
  check_deliveries(edit @model, edit @rack.output, Int(host))
}

pub fn Trial.settle(edit self) {
  while not @rack.output.packets.is_empty() { @carry(@rng.below(@rack.output.packets.size)) }
}

// -- Ending a run

// Carries out each machine's newest order. The removals go first, which frees their addresses.
pub fn Trial.end_moves(edit self) {
  @notify_all()
  @end_mac_changes()
  ids = @model.lives.map(life => (not life.is_removed(), life.id))
  for (_, id) in ids.sorted() {
    at = @model.lives.find_where(life => life.id == id)
      else panic("only earlier ones have been removed")
    @attach(at)
    if @model.is_stranded(@model.lives[at]) { @record(at, some(@any_host())) }
    last = @model.lives[at].orders.last() else continue
    if @model.lives[at].is_attached() {
      @detach(at, @model.lives[at].orders.size - 1)
      if last.host is not none { @attach(at) }
    } else {
      // A new machine has taken its place on the host, so it's removed without being attached.
      expect last.host is none
      @unfinished.push(last)
      _ = @model.lives.remove(at)
    }
  }

  while not @unfinished.is_empty() { @finish() }
  while not @untold.is_empty() { @tell() }
}

// Carries out each change of address, and removes any machine that would stay in its way.
fn Trial.end_mac_changes(edit self) {
  while @model.lives.any(life => life.mac_change is not none) {
    at = @rng.below(@model.lives.size)
    @attach(at)
    @change_mac(at)
    life = @model.lives[at]
    if life.mac_change is none { continue }
    wanted = if life.is_attached() { life.listed() } else { life.machine }
    other = @model.find_attached(wanted, life.host) else panic("nothing else holds a change up")
    if @model.lives[other].mac_change is not none { continue }
    @record(other, none)
    @detach(other, @model.lives[other].orders.size - 1)
  }
}
