// The lines that have been taken from a link for one side, until the network has room for them.
// Nothing here waits, so the side's connection can go on listening however slowly the side reads.
import net
import server/listener { EndReason }
import ./hub { Hub, Pass }
import ./protocol { Message }

// A long reply stays in its link, where it can still be canceled, but for about this much.
const batch_size = 4096

// Only a side that keeps giving commands, and doesn't read what they bring, gets this far behind.
const max_unsent_size = 1 << 20

pub data TooFarBehind {}

pub unique type Outbox { unsent: List<u8> = [] }

pub fn Outbox.new() -> Outbox { Outbox {} }

pub fn Outbox.is_empty(self) -> Bool { @unsent.is_empty() }

spec fn message_lines(taken: [Message?]) -> [u8] {
  taken.flat_map(each => if each is some(message) { message.line().bytes } else { [] })
}

// Takes what's due to the side, and returns whether that included a ping.
pub fn Outbox.fill(edit self, pass: Pass, now: MonotonicTime) -> Bool {
  // All that's taken from the link is kept, in order and with nothing added.
  claim Hub.take_notices.calls.size == 1
    and last Hub.take_notices returned notices
    and @unsent
      == old @unsent
        + notices.map(notice => notice.line()).join("")
        + message_lines(Hub.next_message.calls.map(call => call.result else none))

  claim before Hub.take_notices(_, at) { at == now }
  claim before Hub.next_message(_, at) { at == now }

  notices = Hub.take_notices(pass, now)
  @unsent.extend(notices.map(notice => notice.line()).join(""))
  while @unsent.size < batch_size and Hub.next_message(pass, now) is some(message) {
    @unsent.extend(message.line())
  }

  notices.any(notice => notice is :ping(_))
}

// Writes as much as there's room for.
pub fn Outbox.send(edit self, socket: net.Conn) {
  // Each byte is written once and in order, and is only forgotten once it has been.
  claim before Net.write_some(_, bytes) { bytes == old @unsent }
  claim Net.write_some.calls.size <= 1 and Net.write never called
  claim if succeeds and not (old @unsent).is_empty() {
    last Net.write_some returned :sent(count) and @unsent == (old @unsent)[count..]
  }

  claim if (old @unsent).is_empty() { @unsent.is_empty() }

  if @unsent.is_empty() { return }
  :sent(count) = Net.write_some(socket, @unsent) else fail EndReason.aborted
  @unsent.remove_range(0, count)
  if @unsent.size > max_unsent_size { fail TooFarBehind {} }
}
