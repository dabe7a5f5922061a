// What's expected of a host each time that it sends or receives a packet.

import overlay { HostAddress, Machine, frame_header_size, headroom }
import ../../helpers { Output }
import ./model { Model, Origin, broadcast_number, unicast_number }

// A told host has sent the failed one none of the packets from this position on.
pub fn check_sent(model: Model, output: Output, host: Int, from: Int) {
  for (to, _) in output.packets[from..] {
    if model.running.has(Int(to)) { continue }
    failed = Origin { host: Int(to), earlier: model.origin(Int(to)).earlier - 1 }
    expect not model.known_failures.has((host, failed))
  }
}

// A host only refuses a frame if its machine is removed, has yet to arrive or take the address
// there, has given the address up, or was last sent to a host that has failed.
pub fn check_refusal(model: Model, to: Machine, host: Int) {
  expect model.find_attached(to, host) is none
  for life in model.lives {
    if life.listed() != to { continue }
    expect life.is_removed()
      or model.is_stranded(life)
      or (life.orders.last()?.host else HostAddress(life.host)) == HostAddress(host)
  }
}

// Takes the frames that a host has just delivered. Each has to be for its machine, and be new to it
// or a copy that the wires made. A broadcast that has left the wires has to have reached every
// machine that stayed attached.
pub fn check_deliveries(edit model: Model, edit output: Output, host: Int) {
  for (to, frame) in replace(edit output.frames, []) {
    at = model.find_attached(to, host) else panic("a frame reached a machine that isn't attached")
    if unicast_number(frame) is some(number) {
      edit unicast = model.unicasts[number]
      expect to == unicast.to and frame == unicast.frame and unicast.copies > 0
      unicast.copies -= 1
    } else {
      edit sent = model.sent[frame.load_be32(frame_header_size)]
      expect to.tenant == sent.tenant and sent.heard_by.add(model.lives[at].id)
    }
  }

  on_wires =
    Set.of(output.packets.filter_map(((_, packet)) => broadcast_number(packet[headroom..])))
  for number, sent in model.sent {
    expect on_wires.has(u32(number)) or sent.heard_by.has_all(sent.stayed)
  }
}
