// A caller that follows README.md's steps for `:needs_location` to the letter, and whose lookups
// are answered late.

import overlay {
  Change, Guest, HostAddress, Links, Location, Machine, frame_header_size, new_packet,
}
import random
import ../helpers { Rack }
import ./scenes { a, d, running_trio }

// One of A's frames for D, at a host that has to send it or receive it.
data Frame { host: Int, is_from_wire: Bool, packet: List<u8> }

type Caller {
  rack: Rack,
  sent: Int = 0,
  // The frames whose lookups are out, with the answers that are on their way.
  asked: List<(Frame, Location)> = [],
  held: List<Frame> = [],
}

// Each frame's payload is the number of those before it.
fn Caller.send(edit self) {
  packet = new_packet(d.mac, a.mac, 0x0800, u32(@sent).be_bytes())
  @sent += 1
  @submit(Frame { host: 0, is_from_wire: false, packet })
}

fn Caller.carry(edit self, at: Int) {
  (to, packet) = @rack.output.packets.remove(at)
  @submit(Frame { host: Int(to), is_from_wire: true, packet })
}

fn Caller.submit(edit self, frame: Frame) {
  if not @try_once(frame) { @look_up(frame) }
}

// Returns false if the host needs a location.
fn Caller.try_once(edit self, take frame: Frame) -> Bool {
  edit host = @rack.hosts[frame.host]
  with Links = edit @rack.output {
    if frame.is_from_wire {
      host.receive(edit frame.packet)
    } else {
      host.send(a, edit frame.packet)
    }
  } catch :needs_location(_) {
    return false
  }

  true
}

fn Caller.look_up(edit self, frame: Frame) {
  @asked.push((frame, @rack.directory.locate(d) else panic("D has been added")))
}

fn Caller.answer(edit self, at: Int) {
  (frame, location) = @asked.remove(at)
  @rack.hosts[frame.host].learn(location)
  if not @try_once(frame) { @held.push(frame) }
}

// D has been attached or taken back. The answers that are on their way may be from before that.
fn Caller.release(edit self) {
  for (frame, _) in replace(edit @asked, []) { @look_up(frame) }
  for frame in replace(edit @held, []) { @look_up(frame) }
}

// Carries packets and answers lookups until there are none left, which has to happen.
fn Caller.come_to_rest(edit self) {
  for _ in 0..10_000 {
    if not @rack.output.packets.is_empty() {
      @carry(0)
    } else if not @asked.is_empty() {
      @answer(0)
    } else {
      return
    }
  }

  panic("a frame is being tried endlessly")
}

// The numbers of the frames that D has got, in order.
fn Caller.received(self) -> List<Int> {
  expect @rack.reached().all(machine => machine == d)
  @rack.output.frames.map(((_, frame)) => Int(frame.load_be32(frame_header_size))).sorted()
}

test "two frames that are refused before either lookup is answered both arrive" {
  var caller = Caller { rack: running_trio() }
  caller.rack.start(d, host: 2)
  for _ in 0..2 { caller.send() }
  expect caller.asked.size == 2
  caller.come_to_rest()
  expect caller.received() == [0, 1]
}

test "they're held at their machine's host while it's on its way" {
  var caller = Caller { rack: running_trio() }
  guest = caller.rack.directory.add(d, 2)
  for _ in 0..2 { caller.send() }
  caller.come_to_rest()
  expect caller.held.map(frame => frame.host) == [2, 2] and caller.received() == []

  caller.rack.attach(guest)
  caller.release()
  caller.come_to_rest()
  expect caller.received() == [0, 1]
}

// The host that D is on or last left, its newest unfinished move, and its Guest if it's detached.
type Journey { host: Int, next: Change? = none, guest: Guest? = none }

// Takes the next step of D's move, or records one to this host.
fn Journey.advance(edit self, edit caller: Caller, to: HostAddress) {
  if @guest.take() is some(guest) {
    @host = Int(guest.host)
    caller.rack.attach(guest)
    if @next.take() is some(next) { caller.rack.finish(next) }
    caller.release()
  } else if @next is some(next) {
    @guest = caller.rack.hosts[@host].detach(next)
  } else {
    @redirect(edit caller, to)
  }
}

fn Journey.redirect(edit self, edit caller: Caller, to: HostAddress) {
  if @guest is none { @next = caller.rack.directory.move(d, to) }
}

// Restarts the host where the directory locates D. If that loses D, it's added on this host.
fn Journey.crash(edit self, edit caller: Caller, to: HostAddress) {
  crashed = Int(caller.rack.directory.locate(d)?.host else panic("D has been added"))
  if crashed == 0 or (@next is not none and crashed == @host) { return }
  is_lost = caller.rack.fail_host(crashed).lost.has(d)
  caller.rack.replace_host(crashed)
  @next = none
  if is_lost {
    @guest = caller.rack.directory.add(d, to)
  } else if @guest.take() is some(guest) {
    caller.rack.hosts[@host].take_back(guest)
    caller.release()
  }
}

type Action = send | carry | answer | rest | advance | redirect | crash

test "however late the answers, the caller comes to rest, and each frame arrives once" (seed: u64) {
  var rng = random.new(seed)
  mix: List<Action> = [:send, :carry, :answer, :advance, :advance]
  for _ in 0..50 {
    var caller = Caller { rack: running_trio() }, journey = Journey { host: 2 }
    caller.rack.start(d, journey.host)
    for _ in 0..rng.below(60) {
      (waiting, asked) = (caller.rack.output.packets.size, caller.asked.size)
      to = HostAddress(rng.below(4))
      match rng.choice(mix + Action.all) else panic("there are actions") {
        :send => caller.send()
        :carry => if waiting > 0 { caller.carry(rng.below(waiting)) }
        :answer => if asked > 0 { caller.answer(rng.below(asked)) }
        :rest => caller.come_to_rest()
        :advance => journey.advance(edit caller, to)
        :redirect => journey.redirect(edit caller, to)
        :crash => journey.crash(edit caller, to)
      }
    }

    // D ends up attached where the directory locates it.
    while journey.guest is not none
        or journey.next is not none
        or caller.rack.directory.locate(d)?.host != HostAddress(journey.host) {
      journey.advance(edit caller, HostAddress(rng.below(4)))
    }

    caller.come_to_rest()
    expect caller.received() == List.filled_by(caller.sent, number => number)
  }
}
