// Private Ethernet networks for many tenants, tunneled over one provider's wires.
//
// A Directory says where each machine is. Each Host wraps its machines' frames in packets, and
// unwraps those from other hosts. It does no input or output of its own, and hands both to Links.

pub module

must only panic explicitly

import ./address
import ./cache { LocationCache, only_advanced }
import ./directory
import ./failures { Failures }
import ./guest as guests
import ./header as headers { Header }
import ./trail { Departure, NewMacs, Stay, Trail }

// These have Host and its methods.
part host/state, host/machines, host/packets, host/forwarding, host/broadcasts, host/relays

// Each of these has the spec functions for one rule.
part rules/tenants, rules/failures, rules/forwarding, rules/broadcasts, rules/relays
part rules/corrections, rules/news

pub type Tenant = address.Tenant
pub type HostAddress = address.HostAddress
pub type Generation = address.Generation
pub type Mac = address.Mac
pub type Machine = address.Machine
pub type Version = address.Version
pub type Directory = directory.Directory
pub type DirectoryError = directory.DirectoryError
pub type Location = directory.Location
pub type Change = directory.Change
pub type MacChange = directory.MacChange
pub type Audience = directory.Audience
pub type Permit = directory.Permit
pub type StartError = directory.StartError
pub type Declaration = directory.Declaration
pub type DeclareError = directory.DeclareError
pub type Notice = failures.Notice
pub type Guest = guests.Guest

// Ethernet's broadcast address.
pub const everyone: Mac = address.everyone

// A packet is this many bytes that are reserved for the overlay, and then a frame.
pub const headroom = headers.header_size

// A frame starts with its destination, its source and its EtherType.
pub const frame_header_size = 14

// Where a host's output goes. The bytes are only lent, since they're still in the caller's buffer.
pub port Links {
  // Puts a packet on the wire. Give it to `receive` at the other end.
  transmit(to: HostAddress, packet: [u8])

  // Hands a frame to a machine on this host.
  deliver(to: Machine, frame: [u8])
}

// Why a packet went no further. The packet is left as it was, so the call can be made again.
pub type Undelivered =
  // Give `learn` the directory's answer, and try once more, even if that wasn't news. If it's
  // refused again, the machine is on its way to this host or to one that has failed, so hold the
  // packet until a machine is attached by that address, and then start over. If the directory has
  // no such machine, drop the packet, since a tenant can send to any address.
  | needs_location(Machine)
  // Give `learn_audience` the directory's answer, and try again.
  | needs_audience(Tenant)
  | not_attached
  | malformed
  | wrong_host
  // Drop the packet, since it will never be accepted.
  | from_failed_host
  // Drop this one too, since the host that it reached knows that it has failed.
  | to_failed_host

pub Undelivered is Shown {
  fn text(self) -> Text {
    match self {
      :needs_location(_) => "this host doesn't know where the machine is"
      :needs_audience(_) => "this host doesn't know which hosts want the tenant's broadcasts"
      :not_attached => "the sender isn't attached to this host"
      :malformed => "the packet is too short, or its header is damaged"
      :wrong_host => "the packet is addressed to another host"
      :from_failed_host => "the frame started on a host that has been declared failed"
      :to_failed_host => "the frame reached a host that has been declared failed"
    }
  }
}

// A host didn't take a Guest, and nothing has changed. Keep the Guest, since no other is made.
pub data Refusal { guest: Guest, reason: RefusalReason }

// `attach` gives just the first two, and `take_back` all but the first.
pub type RefusalReason = wrong_host | address_attached | not_from_here | no_notice | own_notice

pub Refusal is Shown {
  fn text(self) -> Text {
    match @reason {
      :wrong_host => "the machine was sent to another host, or another generation at this address"
      :address_attached => "another machine is still attached to this host by the same address"
      :not_from_here => "this isn't the host that the machine last left"
      :no_notice => "this host hasn't been told that the machine's destination has failed"
      :own_notice => "this host has been declared failed"
    }
  }
}

pub type DetachError = not_attached | stale | host_failed

pub DetachError is Shown {
  fn text(self) -> Text {
    match self {
      :not_attached => "the machine isn't attached to this host"
      :stale => "the change is no newer than the one that brought the machine here"
      :host_failed => "the move is to a host that has failed since it was recorded"
    }
  }
}

pub type MacChangeError = not_attached | stale | address_attached

pub MacChangeError is Shown {
  fn text(self) -> Text {
    match self {
      :not_attached => "the machine isn't attached to this host by its old address"
      :stale => "the change is no newer than the one that gave the machine its address"
      :address_attached => "another machine is still attached to this host by the new address"
    }
  }
}

pub data HostOptions {
  // How many runs of missing broadcasts a machine still waits for, from each host. Each takes 16
  // bytes.
  max_gaps: Size = 1024,
}

// Builds a packet around a new frame. Any buffer with a frame after `headroom` bytes does as well.
pub fn new_packet(to: Mac, from: Mac, ether_type: u16, payload: [u8]) -> List<u8> {
  var packet = List<u8>()
  packet.reserve(headroom + frame_header_size + payload.size)
  packet.grow_to(headroom, 0)
  packet.extend(u64(to).be_bytes()[2..])
  packet.extend(u64(from).be_bytes()[2..])
  packet.put_be16(ether_type)
  packet.extend(payload)
  packet
}
