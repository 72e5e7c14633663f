// The links that all connections share. Only a token names a link, so callers can't add more.
import tasks
import ./description { Hello, Side }
import ./fields { Malformed }
import ./link { Link }
import ./protocol { Command, Goodbye, Message, Notice }

const link_changed = tasks.Notify.new()

// One side of one link, which is what a token gives its holder.
pub data Seat { side: Side, link: Text }

// Reads a token's name, such as "tool/combine-7".
pub fn Seat.parse(name: Str) -> Seat? {
  claim if result is some(seat) {
    name == (if seat.side is :tool { "tool/" } else { "tractor/" }) + seat.link
  }

  (side, rest) = name.cut('/')
  link_name = try rest
  if link_name.is_empty() { return none }
  Seat { side: try Side.from_name(side), link: link_name }
}

// Wakes both of a link's connections whenever one of them may have something new to send.
pub fn Seat.changed(self) -> tasks.Notify { link_changed.derive_from_text(@link) }

// What one connection acts in its seat by. It does nothing once that's lost or replaced.
pub data Pass { seat: Seat, connection: Int }

pub type Admission = seated(Pass) | refused(Goodbye)

// These are edited in place, since a draft would copy a buffered reply for each of its frames.
pub shared port Hub = Links {
  join,
  is_seated,
  disconnect,
  leave,
  receive,
  take_notices,
  next_message,
  wake_time,
}

pub type Links {
  by_name: Map<Text, Link> = Map(),
  number_base: Int,  // Each link numbers its requests from the one after this.
}
  // No link is forgotten, which would unseat its sides and start its request numbers again.
  claim every method except [link] {
    every name: Text {
      if (old @by_name).has(name) { @by_name.has(name) }
    }
  }

pub fn new(number_base: Int) -> Links { Links { number_base } }

fn Links.link(self, seat: Seat) -> edit Link {
  @by_name.get(seat.link) else panic("a link is kept from its first join on")
}

spec fn Links.keeps_other_links(self, before: Links, seat: Seat) -> Bool {
  every name: Text {
    name == seat.link or identical(@by_name.get(name), before.by_name.get(name))
  }
}

// The pass is that of the connection which has the seat.
spec fn Links.honors(self, pass: Pass) -> Bool {
  @by_name.get(pass.seat.link) is some(link) and link.is_seated(pass.seat.side, pass.connection)
}

// A call is made on the seat's own link, as the seat's own side, and by the connection that has it.
spec fn Links.is_own(self, pass: Pass, link: Link, side: Side) -> Bool {
  side == pass.seat.side
    and @by_name.get(pass.seat.link) is some(own)
    and identical(link, own)
    and @honors(pass)
}

pub fn Links.join(edit self, seat: Seat, hello: Hello, now: MonotonicTime) -> Admission {
  claim @keeps_other_links(old self, seat)
  claim before Link.join(link, described, at) {
    described == hello
      and at == now
      and identical(link, old @by_name.get(seat.link) else Link.new(old @number_base))
  }

  claim if (hello is :tool(_, _)) == (seat.side is :tool) {
    last Link.join returned answer
      and if answer is some(reason) { result == :refused(reason) } else { result is :seated(_) }
  } else {
    result == :refused(:denied) and identical(self, old self)
  }

  claim if result is :seated(pass) { pass.seat == seat and @honors(pass) }

  if hello.side() != seat.side { return :refused(:denied) }
  edit link = @by_name.get_or_insert(seat.link, Link.new(@number_base))
  if link.join(hello, now) is some(reason) { return :refused(reason) }
  seat.changed().wake_all()
  :seated(Pass { seat, connection: link.connection_count })
}

pub fn Links.is_seated(self, pass: Pass) -> Bool {
  @link(pass.seat).is_seated(pass.seat.side, pass.connection)
}

pub fn Links.disconnect(edit self, pass: Pass, now: MonotonicTime) {
  claim @keeps_other_links(old self, pass.seat)
  claim before Link.disconnect(link, side, at) { (old self).is_own(pass, link, side) and at == now }
  claim if (old self).honors(pass) { Link.disconnect called } else { identical(self, old self) }

  if not @is_seated(pass) { return }
  @link(pass.seat).disconnect(pass.seat.side, now)
  pass.seat.changed().wake_all()
}

pub fn Links.leave(edit self, pass: Pass) {
  claim @keeps_other_links(old self, pass.seat)
  claim before Link.leave(link, side) { (old self).is_own(pass, link, side) }
  claim if (old self).honors(pass) { Link.leave called } else { identical(self, old self) }

  if not @is_seated(pass) { return }
  @link(pass.seat).leave(pass.seat.side)
  pass.seat.changed().wake_all()
}

// The line is read here, so that it can only be a command of the seat's own side.
pub fn Links.receive(edit self, pass: Pass, line: [u8], now: MonotonicTime) fails Malformed {
  claim @keeps_other_links(old self, pass.seat)
  claim before Link.receive(link, side, _, at) { (old self).is_own(pass, link, side) and at == now }
  claim before Command.parse(_, given) { given == line }
  claim Link.receive.calls.size <= 1
  claim if not (old self).honors(pass) {
    identical(self, old self)
  } else if succeeds {
    last Command.parse returned parsed and Link.receive(command: parsed) called
  }

  if not @is_seated(pass) { return }
  command = Command.parse(pass.seat.side, line)
  @link(pass.seat).receive(pass.seat.side, command, now)
  pass.seat.changed().wake_all()
}

pub fn Links.take_notices(edit self, pass: Pass, now: MonotonicTime) -> List<Notice> {
  claim @keeps_other_links(old self, pass.seat)
  claim before Link.take_notices(link, side, at) {
    (old self).is_own(pass, link, side) and at == now
  }

  claim if (old self).honors(pass) {
    Link.take_notices.calls.size == 1 and last Link.take_notices returned taken and taken == result
  } else {
    result.is_empty() and identical(self, old self)
  }

  if not @is_seated(pass) { return [] }
  notices = @link(pass.seat).take_notices(pass.seat.side, now)
  pass.seat.changed().wake_all()
  notices
}

// A `send` that goes out may make `sent` due, but the tool's connection needs no waking here.
// `Outbox.fill` has just called `take_notices`, and a task that's woken only looks at the link once
// this one waits.
pub fn Links.next_message(edit self, pass: Pass, now: MonotonicTime) -> Message? {
  claim @keeps_other_links(old self, pass.seat)
  claim before Link.next_message(link, side, at) {
    (old self).is_own(pass, link, side) and at == now
  }

  claim if (old self).honors(pass) {
    Link.next_message.calls.size == 1 and last Link.next_message returned taken and taken == result
  } else {
    result is none and identical(self, old self)
  }

  if not @is_seated(pass) { return none }
  @link(pass.seat).next_message(pass.seat.side, now)
}

// A connection that has been replaced is woken at once, to say goodbye.
pub fn Links.wake_time(self, pass: Pass) -> MonotonicTime {
  claim if @honors(pass) and @by_name.get(pass.seat.link) is some(link) {
    result == link.wake_time(pass.seat.side)
  } else {
    result == MonotonicTime.distant_past()
  }

  if not @is_seated(pass) { return MonotonicTime.distant_past() }
  @link(pass.seat).wake_time(pass.seat.side)
}
