// The links that all connections share. Only a token names a link, so callers can't add more.
import tasks
import ./description { Hello, Side }
import ./fields { Malformed }
import ./link { Link }
import ./protocol { Command, Goodbye, Message, Notice }

const link_changed = tasks.Notify.new()

// One side of one link, which is what a token gives its holder.
pub data Seat { side: Side, link: Text }

// Reads a token's name, such as "tool/combine-7".
pub fn Seat.parse(name: Str) -> Seat? {
  claim if result is some(seat) {
    name == (if seat.side is :tool { "tool/" } else { "tractor/" }) + seat.link
  }

  (side, rest) = name.cut('/')
  link_name = try rest
  if link_name.is_empty() { return none }
  Seat { side: try Side.from_name(side), link: link_name }
}

// Wakes both of a link's connections whenever one of them may have something new to send.
pub fn Seat.changed(self) -> tasks.Notify { link_changed.derive_from_text(@link) }

// These are edited in place, since a draft would copy a buffered reply for each of its frames.
pub shared port Hub = Links { join, leave, receive, take_notices, next_message, wake_time }

pub type Links { by_name: Map<Text, Link> = Map() }
  // No link is forgotten, which would unseat its sides and start its request numbers again.
  claim every method except [link] {
    every name: Text {
      if (old @by_name).has(name) { @by_name.has(name) }
    }
  }

pub fn new() -> Links { Links {} }

fn Links.link(self, seat: Seat) -> edit Link {
  @by_name.get(seat.link) else panic("a link is kept from its first join on")
}

spec fn Links.keeps_other_links(self, before: Links, seat: Seat) -> Bool {
  every name: Text {
    name == seat.link or identical(@by_name.get(name), before.by_name.get(name))
  }
}

// A call is made on the seat's own link, and as the seat's own side.
spec fn Links.is_own(self, seat: Seat, link: Link, side: Side) -> Bool {
  side == seat.side and @by_name.get(seat.link) is some(own) and identical(link, own)
}

pub fn Links.join(edit self, seat: Seat, hello: Hello, now: MonotonicTime) -> Goodbye? {
  claim @keeps_other_links(old self, seat)
  claim before Link.join(link, described, at) {
    described == hello
      and at == now
      and identical(link, old @by_name.get(seat.link) else Link.new())
  }

  claim if (hello is :tool(_, _)) == (seat.side is :tool) {
    last Link.join returned answer and answer == result
  } else {
    result == :denied and identical(self, old self)
  }

  if hello.side() != seat.side { return :denied }
  @by_name.get_or_insert(seat.link, Link.new()).join(hello, now)
}

pub fn Links.leave(edit self, seat: Seat) {
  claim @keeps_other_links(old self, seat)
  claim before Link.leave(link, side) { (old self).is_own(seat, link, side) }
  claim Link.leave called

  @link(seat).leave(seat.side)
  seat.changed().wake_all()
}

// The line is read here, so that it can only be a command of the seat's own side.
pub fn Links.receive(edit self, seat: Seat, line: [u8], now: MonotonicTime) fails Malformed {
  claim @keeps_other_links(old self, seat)
  claim before Link.receive(link, side, _, at) { (old self).is_own(seat, link, side) and at == now }
  claim before Command.parse(_, given) { given == line }
  claim Link.receive.calls.size <= 1
  claim if succeeds {
    last Command.parse returned parsed and Link.receive(command: parsed) called
  }

  command = Command.parse(seat.side, line)
  @link(seat).receive(seat.side, command, now)
  seat.changed().wake_all()
}

pub fn Links.take_notices(edit self, seat: Seat, now: MonotonicTime) -> List<Notice> {
  claim @keeps_other_links(old self, seat)
  claim before Link.take_notices(link, side, at) {
    (old self).is_own(seat, link, side) and at == now
  }

  claim Link.take_notices.calls.size == 1
    and last Link.take_notices returned taken
    and taken == result

  notices = @link(seat).take_notices(seat.side, now)
  seat.changed().wake_all()
  notices
}

pub fn Links.next_message(edit self, seat: Seat, now: MonotonicTime) -> Message? {
  claim @keeps_other_links(old self, seat)
  claim before Link.next_message(link, side, at) {
    (old self).is_own(seat, link, side) and at == now
  }

  claim Link.next_message.calls.size == 1
    and last Link.next_message returned taken
    and taken == result

  @link(seat).next_message(seat.side, now)
}

pub fn Links.wake_time(self, seat: Seat) -> MonotonicTime {
  claim if @by_name.get(seat.link) is some(link) { result == link.wake_time(seat.side) }

  @link(seat).wake_time(seat.side)
}
