// Restarts the real main under a tractor that still owes answers from before.
import tasks
import server/scenarios { kill, move_clock, send_sigterm, start }
import ./device { Device, waits }
import ./relay { Pair, with_relay }

with scenarios

// One task plays both sides here, so that they can stay connected while it restarts the relay.
fn link_both() -> (Device, Device) {
  pair = Pair { says_here: false }
  tasks.all(() => pair.link_up(:tool), () => pair.link_up(:tractor))
}

// Has the tool give a `request` or a `send`, and returns the number that the tractor gets it under.
fn ask(edit tool: Device, edit tractor: Device, command: Str, hex: Str) -> Int {
  tool.say_at_once("{command} {hex}")
  words = tractor.hear().words().list()
  expect words is ["request", _, bytes] and bytes == hex
  number = words[1].to_int() else panic("the number doesn't fit in `got`")
  expect number > 0
  number
}

fn restart(is_killed: Bool) {
  if is_killed { kill() } else { send_sigterm() }
  start([])
}

test "the success of an erase from before a restart doesn't pass for that of one that failed" {
  with_relay(is_numbered_from_one: false, () => {
    var (old_tool, old_tractor) = link_both()
    old_number = ask(edit old_tool, edit old_tractor, "request 1", "3101ff00")
    restart(is_killed: each(false, true))
    var (tool, tractor) = link_both()
    number = ask(edit tool, edit tractor, "request 7", "3101ff01")
    tractor.say_at_once("reply {old_number} 4 7101ff00\nreply {number} 3 7f3172")
    expect tool.listen_for(100ms, skip: waits) == ["reply 7 3 7f3172"]
    expect number != old_number
  })
}

type Few = Int where 0 <= it <= 3
type ClockChange = unchanged | set_back | set_to_last_start

// What happens between one start of the relay and the next.
data Life { sends: Few, requests: Few, is_killed: Bool, clock: ClockChange }

test "however the relay is restarted, the tool only gets the answers to its own messages" (
  lives: [Life; 4],
) {
  with_relay(is_numbered_from_one: false, () => {
    var old_numbers = List<Int>()
    for life in lives {
      started_at = Clock.now()
      var (tool, tractor) = link_both(), numbers = List<Int>()
      for tag in 0..life.sends + life.requests {
        is_send = tag < life.sends
        number =
          ask(edit tool, edit tractor, "{if is_send { "send" } else { "request" }} {tag}", "3101")
        numbers.push(number)
        for old_number in old_numbers { tractor.say_at_once("reply {old_number} 2 7101") }
        tractor.say_at_once("reply {number} 3 7f3172")
        expect tool.listen_for(100ms, skip: waits).join(", ")
          == if is_send { "sent {tag}, late {tag} 7f3172" } else { "reply {tag} 3 7f3172" }
      }

      old_numbers.append(numbers)
      match life.clock {
        :unchanged => {}
        :set_back => move_clock(-1h)
        :set_to_last_start => move_clock(started_at - Clock.now())
      }

      restart(life.is_killed)
    }
  })
}
