// TOKENS=tool/LINK:TOKEN,tractor/LINK:TOKEN relay --listen HOST:PORT
//
// Relays diagnostic messages between a service tool and a tractor. README.md has the protocol.

// The links are edited in place, where a panic would end all of them.
must only panic explicitly

import cli
import net
import tasks
import server/config
import server/listener
import ./hub { Hub, Links, Seat }
import ./link { Link }
import ./outbox { Outbox }
import ./talk

// Only a connection that has shown its token reaches a link.
claim never uses Hub except [talk.handle_connection]
claim never uses Hub.join except [talk.take_seat]

// Each of a link's methods has one caller outside it, whose claims tie it to the seat and the line.
claim never uses Link.new except [Links.join]
claim never uses Link.join except [Links.join]
claim never uses Link.disconnect except [Links.disconnect]
claim never uses Link.leave except [Links.leave, Link.join, Link.disconnect, Link.take_notices]
claim never uses Link.receive except [Links.receive]
claim never uses Link.take_notices except [Links.take_notices]
claim never uses Link.next_message except [Links.next_message]

// What's taken from a link is gone from it, so only the outbox that sends it may take it.
claim never uses Hub.take_notices except [Outbox.fill]
claim never uses Hub.next_message except [Outbox.fill]

// Nothing is written to a side but what its link hands over, and a goodbye.
claim never uses listener.Connection.send except [talk.hang_up]

claim never uses Net.write except [
  listener.serve,
  listener.Connection.send,
  listener.Connection.read_line,
  listener.Connection.wait_for_more_input_or,
  Outbox.send,
  talk.send_goodbye,
]

// Requests are numbered from a random point below this, so that a tractor's answer to an earlier
// run of the relay fits none of them. A clock could be set back, and a larger number might not fit
// the floats that some adapters count in.
const number_bases = 1_000_000_000_000_000

data Options is cli.Cli {
  listen: net.Address,  // where tools and tractors dial in
}

// The exit code is 2 for a bad option or bad tokens, and 1 for any other failure.
fn main() {
  Options { listen: address } = cli.read<Options>("relay")
  tokens = config.tokens_from_env("TOKENS")
  if tokens.names().any(name => Seat.parse(name) is none) {
    fail config.exit_error(2, "each name in TOKENS has to be tool/LINK or tractor/LINK")
  }

  with Hub = hub.new(Random.below(number_bases)) {
    has_listened = listener.serve(
      address.host,
      address.port,
      talk.options,
      port => Console.line("listening on {address.line_with_port(port)}"),
      connection => talk.handle_connection(edit connection, tokens),
      talk.send_goodbye,
    )
    if not has_listened { tasks.quit(1) }
  }
}
