// Two customers use the same addresses on the same hosts, and one's database moves twice while a
// query is on its way to it.

import overlay { Mac, Machine, everyone, frame_header_size, new_packet }
import overlay/network { Network }

const web: Mac = 0x0200_0000_0001
const database: Mac = 0x0200_0000_0002

const bakery_web = Machine { tenant: 1, mac: web }
const bakery_database = Machine { tenant: 1, mac: database }
const florist_web = Machine { tenant: 2, mac: web }
const florist_database = Machine { tenant: 2, mac: database }

// The EtherType that's set aside for experiments.
const experimental = 0x88b5

fn main() {
  var network = Network()
  for machine in [bakery_web, florist_web] { network.add(machine, host: 1) }
  for machine in [bakery_database, florist_database] { network.add(machine, host: 2) }

  say(edit network, bakery_web, database, "any rye?")
  say(edit network, florist_web, database, "any roses?")
  report(edit network, "Both customers send to the same address")

  say(edit network, bakery_web, database, "any buns?")
  network.move(bakery_database, to: 3)
  network.move(bakery_database, to: 4)
  report(edit network, "The bakery's database moves twice, and a query follows it")

  say(edit network, bakery_web, database, "any bagels?")
  report(edit network, "The sender was corrected, so its next query goes direct")

  say(edit network, bakery_web, everyone, "we're closing")
  report(edit network, "A broadcast is copied only to the bakery's other host")
}

fn say(edit network: Network, sender: Machine, to: Mac, text: Str) {
  var packet = new_packet(to, sender.mac, experimental, text)
  network.send(sender, edit packet)
}

fn report(edit network: Network, title: Str) {
  network.settle()
  Console.print("{title} ({network.traffic().transmitted} packets so far)")
  for delivery in network.take_deliveries() {
    customer = if delivery.to.tenant == bakery_web.tenant { "bakery" } else { "florist" }
    role = if delivery.to.mac == web { "web server" } else { "database" }
    host = network.host_of(delivery.to) else panic("no machine is removed")
    text = delivery.frame[frame_header_size..].utf8_lossy()
    Console.print("  the {customer}'s {role}, on host {host}, got: {text}")
  }
}
