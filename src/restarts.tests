// Restarts the real main under a tractor that still owes answers from before.
import tasks
import server/scenarios { kill, move_clock, send_sigterm, start }
import ./device { Device }
import ./main

with scenarios

const tokens = "TOKENS=tool/a:token-of-the-tool-a,tractor/a:token-of-the-tractor-a"
const fields = "silence=5000 wait=7fss78 tool-here=3e00 tractor-here=7e00"

fn with_relay(scenario: fn()) {
  scenarios.run(main.main, settings: [tokens, "--listen", "127.0.0.1:8090"], scenario)
}

type Pair { tool: Device, tractor: Device }

// Returns two sides that have dialed in, and have started a procedure.
fn Pair.dial() -> Pair {
  (tool, tractor) = tasks.all(
    () => Device.dial_and_link("tool token-of-the-tool-a answer=50 patience=5000 {fields}", 0s),
    () => Device.dial_and_link("tractor token-of-the-tractor-a {fields}", 0s),
  )
  var pair = Pair { tool, tractor }
  pair.tool.say("start p")
  expect pair.tool.hear() == "started"
  pair
}

// Has the tool give a `request` or a `send`, and returns the number that the tractor gets it under.
fn Pair.ask(edit self, command: Str, hex: Str) -> Int {
  @tool.say_at_once("{command} {hex}")
  words = @tractor.hear().words().list()
  expect words is ["request", _, bytes] and bytes == hex
  number = words[1].to_int() else panic("the number doesn't fit in `got`")
  expect number > 0
  number
}

// Returns what the tool hears next, apart from "please wait".
fn Pair.news(edit self) -> List<Text> {
  @tool.listen_for(100ms).filter(line => not line.starts_with("wait "))
}

fn restart(is_killed: Bool) {
  if is_killed { kill() } else { send_sigterm() }
  start([])
}

test "the success of an erase from before a restart doesn't pass for that of one that failed" {
  with_relay(() => {
    var before = Pair.dial()
    old_number = before.ask("request 1", "3101ff00")
    restart(is_killed: each(false, true))
    var pair = Pair.dial()
    number = pair.ask("request 7", "3101ff01")
    pair.tractor.say_at_once("reply {old_number} 4 7101ff00\nreply {number} 3 7f3172")
    expect pair.news() == ["reply 7 3 7f3172"]
    expect number != old_number
  })
}

type Few = Int where 0 <= it <= 3
type ClockChange = unchanged | set_back | set_to_last_start

// What happens between one start of the relay and the next.
data Life { sends: Few, requests: Few, is_killed: Bool, clock: ClockChange }

test "however the relay is restarted, the tool only gets the answers to its own messages" (
  lives: [Life; 4],
) {
  with_relay(() => {
    var old_numbers = List<Int>()
    for life in lives {
      started_at = Clock.now()
      var pair = Pair.dial(), numbers = List<Int>()
      for tag in 0..life.sends + life.requests {
        is_send = tag < life.sends
        number = pair.ask("{if is_send { "send" } else { "request" }} {tag}", "3101")
        numbers.push(number)
        for old_number in old_numbers { pair.tractor.say_at_once("reply {old_number} 2 7101") }
        pair.tractor.say_at_once("reply {number} 3 7f3172")
        expect pair.news().join(", ")
          == if is_send { "sent {tag}, late {tag} 7f3172" } else { "reply {tag} 3 7f3172" }
      }

      old_numbers.append(numbers)
      match life.clock {
        :unchanged => {}
        :set_back => move_clock(-1h)
        :set_to_last_start => move_clock(started_at - Clock.now())
      }

      restart(life.is_killed)
    }
  })
}
