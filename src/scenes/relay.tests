// What every scene shares. A scene runs the real main on a simulated network and clock, and each of
// the other files in this folder has the scenes for one subject.
//
// Begin a scene with `with_pair` if both sides are linked, and otherwise with `with_relay`.
import tasks
import server/scenarios { write_bytes }
import ../description { Side }
import ../main
import ./device { Device }

const tokens = "TOKENS=tool/a:token-of-the-tool-a,tractor/a:token-of-the-tractor-a,"
  + "tool/b:token-of-the-tool-b,tractor/b:token-of-the-tractor-b"

// The relay numbers its requests from 1, unless a scene leaves that to chance.
pub fn with_relay(scene: fn(), is_numbered_from_one: Bool = true) {
  if is_numbered_from_one { Random.below.answer_next(0) }
  scenarios.run(main.main, settings: [tokens, "--listen", "127.0.0.1:8090"], scene)
}

// ## First lines

const usual_fields = "silence=5000 wait=7fss78 tool-here=3e00 tractor-here=7e00"
const usual_tool_fields = "answer=50 patience=5000 {usual_fields}"
pub const session = "session=a got=0"

// Each of `changes` takes the place of the usual field with its name, or is added.
pub fn hello(side: Side, changes: Str = "", link: Str = "a") -> Text {
  usual = if side is :tool { usual_tool_fields } else { usual_fields }
  kept = usual.words()
    .filter(field => not changes.words().any(change => change.cut('=').0 == field.cut('=').0))
  "{side} token-of-the-{side}-{link} {kept.join(" ")} {changes}".trim()
}

expect hello(:tractor, "idle=60 silence=1000", link: "b")
  == "tractor token-of-the-tractor-b wait=7fss78 tool-here=3e00 tractor-here=7e00 idle=60 silence=1000"

// Sends a line on the named connection, which stays open, and returns the first line in reply.
pub fn first_reply(connection: Str, line: Str) -> Text {
  write_bytes(connection, "{line}\n", 1s).bytes().utf8_lossy().cut('\n').0
}

// ## A tool beside a tractor

// How a scene's two sides differ from the usual ones.
pub data Pair {
  link: Text = "a",
  both: Text = "",  // These three are changes to the first lines, as `hello` takes them.
  tool: Text = "",
  tractor: Text = "",
  tool_delay: Duration = 0s,
  tractor_delay: Duration = 0s,
  says_here: Bool = true,  // Both do so twice a second, while they listen.
  steps: Text? = "p",      // the procedure that the tool starts first
}

pub fn Pair.hello(self, side: Side) -> Text {
  hello(side, "{@both} {if side is :tool { @tool } else { @tractor }}", @link)
}

// Returns a side once it's linked, and a tool once its procedure has started too.
pub fn Pair.link_up(self, side: Side) -> Device {
  delay = if side is :tool { @tool_delay } else { @tractor_delay }
  var device = Device.dial_and_link(@hello(side), delay)
  device.set_saying_here(@says_here)
  if side is :tool and @steps is some(steps) { device.start(steps) }
  device
}

// Returns a new connection for a tractor that gave `session`.
pub fn Pair.redial(self, got: Int) -> Device {
  var device = Device.dial(@hello(:tractor).replace("got=0", "got={got}"), @tractor_delay)
  device.set_saying_here(@says_here)
  device
}

// Plays both sides through a relay that's running. Each hangs up as its function returns.
pub fn Pair.play<A: Owned, B: Owned>(
  self,
  tool: concurrent fn(edit Device) -> A,
  tractor: concurrent fn(edit Device) -> B,
) -> (A, B) {
  tasks.all(
    () => {
      var device = @link_up(:tool)
      tool(edit device)
    },
    () => {
      var device = @link_up(:tractor)
      tractor(edit device)
    },
  )
}

pub fn with_pair(
  pair: Pair,
  tool: concurrent fn(edit Device),
  tractor: concurrent fn(edit Device),
) {
  with_relay(() => { _ = pair.play(tool, tractor) })
}
