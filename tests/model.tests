// Compares the overlay with a plain version: one Ethernet switch for each tenant, which knows
// nothing of moves or wires, and of hosts only that a crash removes their machines.

import overlay { HostAddress, Mac, Machine, Tenant, everyone, headroom, new_packet }
import random
import overlay/network { Faults, Network }

// Few tenants, addresses and hosts, so that they overlap.
type TenantNumber = Int where 0 <= it < 2
type Few = Int where 0 <= it < 4

type Action =
  | add(Few)
  | move(Few)
  | remove
  | change_mac(Few)
  | unicast(Few)
  | broadcast
  | carry(Few)
  | crash(Few)

data Step { tenant: TenantNumber, mac: Few, action: Action }

data Sent {
  tenant: Tenant,
  to: Mac,
  frame: List<u8>,
  // The machines that a switch would have reached, and the overlay hasn't yet.
  owed: Set<Machine>,
  // For a broadcast, the machines that mustn't get it from now on.
  heard_by: Set<Machine>,
  has_arrived: Bool = false,
}

type Trial {
  network: Network,
  faults: Faults,
  machines: Set<Machine> = Set(),
  sent: List<Sent> = [],
}

fn Trial.apply(edit self, step: Step) {
  machine = Machine { tenant: Tenant(step.tenant), mac: Mac(step.mac) }
  match step.action {
    :add(host) => if @machines.add(machine) { @network.add(machine, HostAddress(host)) }
    :carry(count) => for _ in 0..=count { @network.step() }
    :crash(host) => @crash(HostAddress(host))
    _ if not @machines.has(machine) => expect @network.host_of(machine) is none
    :move(host) => @network.move(machine, HostAddress(host))
    :remove => @remove(machine)
    :change_mac(mac) => @change_mac(machine, Mac(mac))
    :unicast(mac) => @send(machine, Mac(mac))
    :broadcast => @send(machine, everyone)
  }

  @check_deliveries()
}

fn Trial.remove(edit self, machine: Machine) {
  @network.remove(machine)
  @forget(machine)
}

// It's the same machine, so it's owed the same broadcasts, but no frame for its old address.
fn Trial.change_mac(edit self, machine: Machine, mac: Mac) {
  renamed = Machine { ..machine, mac }
  if not @machines.add(renamed) {
    expect @network.change_mac(machine, mac) fails :address_in_use
    return
  }

  @network.change_mac(machine, mac)
  for edit sent in @sent {
    if sent.to == everyone and sent.owed.has(machine) { sent.owed.add(renamed) }
    if sent.heard_by.has(machine) { sent.heard_by.add(renamed) }
  }

  @forget(machine)
}

// Frames that were sent before a crash may be lost, but every later one is still owed.
fn Trial.crash(edit self, host: HostAddress) {
  lost = @machines.filter(machine => @network.host_of(machine) == host)
  expect Set.of(@network.fail_host(host)) == lost
  @network.replace_host(host)
  for machine in lost { @forget(machine) }
  for edit sent in @sent { sent.owed.clear() }
}

fn Trial.forget(edit self, machine: Machine) {
  @machines.swap_remove(machine)
  for edit sent in @sent {
    sent.owed.swap_remove(machine)
    sent.heard_by.swap_remove(machine)
  }
}

// Each frame's payload is its position in the list of those that were sent.
fn Trial.send(edit self, sender: Machine, to: Mac) {
  var packet = new_packet(to, sender.mac, 0x0800, u32(@sent.size).be_bytes())
  owed = @machines.filter(other => {
    other.tenant == sender.tenant and if to == everyone { other != sender } else { other.mac == to }
  })

  @sent.push(Sent {
    tenant: sender.tenant,
    to,
    frame: packet[headroom..],
    owed,
    heard_by: Set.of([sender]),
  })

  if to != everyone and owed.is_empty() {
    // A host that hasn't heard of the removal still sends the frame.
    @network.send(sender, edit packet) catch :no_such_destination {}
  } else {
    @network.send(sender, edit packet)
  }
}

fn Trial.check_deliveries(edit self) {
  for delivery in @network.take_deliveries() {
    edit sent = @sent[delivery.frame.load_be32(14)]
    expect delivery.to.tenant == sent.tenant and delivery.frame == sent.frame
    if sent.to == everyone {
      expect sent.heard_by.add(delivery.to)
    } else {
      expect delivery.to.mac == sent.to
      expect not sent.has_arrived or @faults.duplication > 0.0
    }

    sent.has_arrived = true
    sent.owed.swap_remove(delivery.to)
  }
}

fn compare(steps: [Step], faults: Faults) {
  var trial = Trial { network: Network(faults), faults }
  for step in steps { trial.apply(step) }

  // A frame costs a few packets for each move that it follows, so only a loop would use this up.
  var budget = 64 * (steps.size + 1) * steps.size
  while trial.network.step() {
    budget -= 1
    expect budget >= 0
  }

  trial.check_deliveries()
  if faults.loss == 0.0 { expect trial.sent.all(sent => sent.owed.is_empty()) }
}

fn compare_on_all_wires(steps: [Step], seed: u64) {
  compare(steps, Faults {})
  compare(steps, Faults { reorders: true, seed })
  compare(steps, Faults { duplication: 0.1, reorders: true, seed })
  compare(steps, Faults { loss: 0.2, duplication: 0.2, reorders: true, seed })
}

test "the overlay agrees with a switch for each tenant" (steps: List<Step>, seed: u64) {
  compare_on_all_wires(steps, seed)
}

// Generated lists are short, and seldom move a machine several times under one frame.
test "it also agrees over a long and busy run" (seed: u64) {
  var rng = random.new(seed)
  var steps = List.filled_by(400, _ => {
    few = rng.below(4)
    action: Action = match rng.below(20) {
      0 => :remove
      1..=3 => :add(few)
      4..=9 => :move(few)
      10..=12 => :unicast(few)
      13..=14 => :broadcast
      else => :carry(few)
    }

    Step { tenant: rng.below(2), mac: rng.below(4), action }
  })

  compare_on_all_wires(steps, seed)
  for at in 40..400 by 60 { steps[at].action = :crash(rng.below(4)) }
  compare_on_all_wires(steps, seed)

  // The removals keep some addresses free.
  for at in 1..400 by 4 {
    steps[at].action = if at % 5 == 0 { :remove } else { :change_mac(rng.below(4)) }
  }

  compare_on_all_wires(steps, seed)
}
