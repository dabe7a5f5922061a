// The names of tenants, hosts and machines. Each has its own type, so that they can't be mixed up.

// A customer's private network.
pub type Tenant = distinct u32

// A host's address on the provider's wires, such as its IPv4 address.
pub type HostAddress = distinct u32

// Tells apart the hosts that have had one address. The first is 0, and its replacement is 1.
pub type Generation = distinct u16

// An Ethernet address, with its first byte highest: 02:00:00:00:00:0a is 0x0200_0000_000a.
pub type Mac = distinct u64 where it <= 0xffff_ffff_ffff

// Counts the changes to one tenant's part of the directory, so a larger one is newer.
pub type Version = distinct u64

// A virtual machine. Its Mac only means something within its tenant.
pub data Machine { tenant: Tenant, mac: Mac }

pub const everyone: Mac = 0xffff_ffff_ffff

// Whether this is the broadcast address or a multicast one, and so not any one machine's.
pub fn Mac.is_group(self) -> Bool { (u64(self) >> 40) & 1 == 1 }

expect everyone.is_group() and Mac(0x0100_5e00_0001).is_group()
expect not Mac(0xfeff_ffff_ffff).is_group()
