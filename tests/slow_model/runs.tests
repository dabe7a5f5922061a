// Takes the steps of many moves, removals and changes of address one at a time and in any order, on
// wires that repeat and reorder packets, and hosts that crash.
//
// The steps are in steps.tests. Each one that handles a packet compares the rack with model.tests,
// by checks.tests, so a test here that expects nothing of its own still makes those checks.

import overlay { HostAddress, Mac, Machine }
import random
import ./steps { Action, Trial }

// A run has spells with their own mixes of actions, some of which are left out. If machines were
// always being added, no host's audience would stay out of date for long.
fn run(seed: u64) -> Trial {
  // Machines meet on few hosts. Relays only matter on many, since few are soon all in the audience.
  var trial = Trial(each(3, 8, 24), seed)

  // Half of the runs have no unicast frames or crashes, since both refresh the hosts' audiences.
  actions = if each(false, true) {
    copy Action.all[..]
  } else {
    Action.all.filter(it => it is not :unicast | :crash | :doomed_move | :notify | :replace_host)
  }

  for _ in 0..12 {
    var mix: List<Action> = [:attach, :detach, :record_move]
    for action in actions { mix.grow_by([0, 0, 1, 4, 8][trial.rng.below(5)], action) }
    for _ in 0..80 { trial.apply(mix[trial.rng.below(mix.size)]) }
  }

  trial
}

// Eight hosts, with one tenant's machines on the first two.
fn quiet_pair(edit rng: random.Rng) -> Trial {
  var trial = Trial(8, u64(rng.below(1 << 62)))
  for at in 0..2 {
    trial.add(Machine { tenant: 0, mac: Mac(at) }, HostAddress(at))
    trial.attach(at)
  }

  trial
}

test "a machine that stays attached hears each of its tenant's broadcasts once" (seed: u64) {
  var trial = run(seed)
  trial.settle()
}

// In a busy run, a sender is corrected before a trail gets long. These runs are short and quiet:
// the first machine only broadcasts, while the second moves, and a third takes its address. In half
// of them, machines change their addresses too.
test "a broadcast follows a running machine past a new one with its address" (seed: u64) {
  var rng = random.new(seed)
  var mix: List<Action> = [:whole_move, :whole_move, :whole_move, :record_move, :reuse_address]
  mix.grow_by(each(0, 3), :whole_mac_change)
  for _ in 0..150 {
    var trial = quiet_pair(edit rng)
    for round in 0..3 {
      for _ in 0..rng.below(1 + 4 * round) { trial.apply(mix[rng.below(mix.size)], from: 1) }
      trial.broadcast(0)
      for _ in 0..rng.below(3) { trial.apply(mix[rng.below(mix.size)], from: 1) }
      trial.settle()
    }
  }
}

// These runs are quiet too, so that a sender still has the audience that it drew up after the
// failure when the machine moves on.
test "a machine that's taken back hears later broadcasts, wherever it then moves" (seed: u64) {
  var rng = random.new(seed)
  mix: List<Action> = [:whole_move, :record_move, :detach, :attach, :finish, :whole_mac_change]
  for _ in 0..100 {
    var trial = quiet_pair(edit rng)
    for round in 0..6 {
      for _ in 0..rng.below(10) { trial.apply(mix[rng.below(mix.size)], from: 1) }
      if round % 3 == 0 { trial.doomed_move(1) }
      trial.notify_all()
      for at in 0..2 { trial.attach(at) }
      trial.broadcast(0)
      trial.settle()
    }
  }
}

test "once moves are over, a host's second broadcast goes to just its tenant's hosts" (seed: u64) {
  var trial = run(seed)
  trial.end_moves()
  for at in 0..trial.model.lives.size {
    trial.broadcast(at)
    trial.settle()
    trial.broadcast(at)

    sender = trial.model.lives[at]
    hosts = Set.of(trial.model.lives.filter_map(life => {
      is_wanted = life.machine.tenant == sender.machine.tenant and life.host != sender.host
      if is_wanted { some(life.host) } else { none }
    }))

    expect trial.rack.waiting().sorted() == hosts.keys().sorted()
    for _ in 0..hosts.size { trial.carry(0) }
    expect trial.rack.waiting() == []
  }
}

test "once moves are over, each copy of a unicast frame has arrived, or has no machine" (
  seed: u64,
) {
  var trial = run(seed)
  trial.end_moves()
  trial.retry()
  trial.settle()
  for unicast in trial.model.unicasts {
    expect unicast.copies == 0 or trial.model.lives.all(life => life.machine != unicast.to)
  }
}

test "once moves are over, a host's second unicast frame goes straight to its machine" (seed: u64) {
  var trial = run(seed)
  trial.end_moves()
  trial.settle()
  places = trial.model.lives.map(life => (life.machine, life.host))
  for at, (sender, from) in places {
    for (target, host) in places {
      if target.tenant != sender.tenant { continue }
      sent = trial.model.unicasts.size
      trial.unicast(at, target.mac)
      trial.settle()
      trial.unicast(at, target.mac)
      if host != from {
        expect trial.rack.waiting() == [host]
        trial.carry(0)
      }

      expect trial.rack.waiting() == []
      expect trial.model.unicasts[sent..].map(unicast => unicast.copies) == [0, 0]
    }
  }
}
