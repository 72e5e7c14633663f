# Patient Link to a Tractor

A dealer's diagnostic tool expects a tractor to answer within moments, which fails over a rural connection. This relay sits between the two and satisfies the tight timers of both, without ever inventing a result.

The tool and the tractor each dial in through an adapter, which describes the device's timers. The relay measures each side's connection, which is called its *leg*, and refuses a procedure that the link is too slow for. It supplies "please wait" and "still here" in time, and plays long replies at the tool's pace. It stops covering for a side that has been silent too long. A tractor whose connection drops can redial and carry on.

To write an adapter, read [the protocol](#the-protocol) and then [its limits](#limits).

## Running it

Build the relay and start it:

    stet build
    TOKENS=tool/combine-7:demo-token-for-the-tool,tractor/combine-7:demo-token-for-the-tractor \
      tmp/main --listen 127.0.0.1:7400

In a second terminal, this plays a tool with a 50 ms timer and a tractor that's 600 ms away:

    ./demo.py 7400 demo-token-for-the-tool demo-token-for-the-tractor

It prints what the tool sends and hears, with times that differ a little from run to run. The first procedure is refused, since one of its steps has only 500 ms. The second starts, and the relay has the tool wait until the tractor's reading has arrived.

    0.000 > here
    0.000 < welcome
    2.407 < linked 1 602
    2.407 > start seed key,deadline=500,work=20
    2.407 < too-slow step key 774 500
    2.407 < not-started slow
    2.407 > start read-vin,deadline=2000,bytes=20
    2.407 < started
    2.407 > request 1 22f190
    2.433 < wait 1 7f2278
    2.683 < wait 1 7f2278
    2.933 < wait 1 7f2278
    3.008 < reply 1 20 62f19031525738
    3.028 < part 1 34303052434c44
    3.049 < part 1 313233343536

Each token opens one side of one link, which is called a *seat*. So for real use, list a pair for each tractor, made from 16 random bytes each. Lines aren't encrypted, so carry them over a VPN or a TLS tunnel. Run the relay near the tool, since even a "please wait" has to cross the tool's own leg in time. It saves nothing.

## The protocol

Each side's adapter speaks lines over TCP. Times are in milliseconds, and diagnostic messages are in hex.

The first line is `tool TOKEN FIELDS` or `tractor TOKEN FIELDS`, as in:

    tractor TOKEN idle=2000 silence=5000 wait=7fss78 tool-here=3e80 tractor-here=7e00

| Field | From | Meaning |
|-|-|-|
| `wait` | both | The "please wait" message, up to 64 bytes. `ss` stands for the request's first byte |
| `tool-here`, `tractor-here` | both | Each side's "still here" message. The sides have to agree on these and on `wait` |
| `silence` | both | How long a silent side may be covered for, from 1,000. The shorter of the two applies |
| `idle` | both, optional | It drops its session if it gets no message for this long, from 20 |
| `rate` | tractor, optional | The message bytes a second that its leg carries in its slower direction, from 1 to 1,000,000,000 |
| `session`, `got` | tractor, optional | Both or neither. They let it [redial and carry on](#riding-out-a-dropped-connection) |
| `answer`, `patience` | tool | How long it waits after a request, and after each "please wait", from 20 |
| `answer-here` | tool, optional | Given as 1, it has the relay answer the tool's "still here" |
| `frame`, `gap`, `block` | tool, optional | The most bytes in a frame (4,096), the least time between frames (0), and how many frames it takes before each `next` (all) |

| A side sends | Meaning |
|-|-|
| `pong N` | Answers `ping N`, at once. A side is hung up on once its own `silence` has passed since its last line and since the last `ping` |
| `here` | Its device is still here. Send this twice a second for as long as it is, even during a long reply, since a side isn't told the other's timers. Any line but `pong` counts as one |
| tool: `start STEP…` | Ends any running procedure, and starts this one if the link allows it. A step is `NAME[,deadline=MS][,work=MS][,sends=N][,bytes=N]`: a hard limit on the whole exchange, the time that the devices take, and the sizes of the request and the reply (1 each) |
| tool: `end` | Ends the procedure |
| tool: `request TAG HEX` | Asks the tractor, within a procedure and one at a time. TAG is any number. Use another after a `cancel`, since the old reply may already be on its way |
| tool: `send TAG HEX` | The same, for a [message that expects no answer](#sending-a-message-that-expects-no-answer) |
| tool: `next TAG`, `cancel TAG` | Asks for the next block of a reply, or drops the request |
| tractor: `reply N SIZE HEX`, `part N HEX` | Answers request N with SIZE bytes, in one piece or [several](#limits). Its own "please wait" is sent this way too |
| tractor with a session: `quit` | Leaves at once, so that its seat isn't held |

| The relay sends | Meaning |
|-|-|
| `welcome`, `ping N` | The side is signed in, and its leg is being measured |
| `linked TOOL_MS TRACTOR_MS`, `unlinked` | Both sides are here, with these round trips. The other side has left |
| `away`, `back MS` | To the tool: the tractor has lost its connection or redialed. It's here again, with this round trip |
| `resumed`, `resumed N K` | To a redial, in place of `welcome`. Request N awaits its reply, and the relay has had K lines for it |
| `started`, `not-started slow`, `… unlinked`, `… away` | The verdict on a procedure |
| `slow`, `recovered` | The verdict on the running procedure has changed: it no longer fits the link, or fits again |
| `too-slow step NAME NEEDED ALLOWED`, `too-slow timer …` | One for each limit that would be missed, before `not-started slow` or `slow` |
| `request N HEX` | The tool's `request` or `send`, under the relay's own number. N is positive and fits in `got` |
| `reply TAG SIZE HEX`, `part TAG HEX` | The tractor's reply, in frames |
| `sent TAG`, `late TAG HEX` | The `send` has gone out, which doesn't say that it arrived. The tractor has answered it after all |
| `wait TAG HEX`, `here HEX` | The only messages that the relay makes up. The adapter hands them to its device |
| `refused TAG no-procedure`, `… busy` | The request wasn't taken, and the tractor never sees it |
| `failed TAG silent`, `… unlinked`, `… garbled`, `… canceled` | No whole reply will come. **The tractor may still have acted on the request** |
| `silent tool`, `silent tractor` | The relay makes up nothing more for that side, until it speaks again |
| `bye REASON` | The relay hangs up: `bad PART`, `denied`, `later`, `taken`, `disagree`, `replaced`, `quit`, `silent`, `full` or `shutdown` |

### Judging a procedure

A leg's delay is the slowest of its last 16 pings, which go twice a second, or the age of an unanswered one. When it judges a procedure, the relay adds a quarter to each delay, to each `gap`, and to the time that bytes take at the `rate`. Bandwidth is described and never measured, so without a `rate`, bytes are taken to cross at once.

If the sides are linked and the tractor isn't away, a procedure starts once it passes three checks:

- Each of a side's timers outlasts that side's leg, and the shorter `silence` outlasts both legs.
- The tractor's `idle` and the shorter `silence` each outlast the time for the longest `sends`, deadline or not. That's because a request is one line, and 4,096 bytes take 8 s at `rate=500`. `too-slow timer` gives the larger of that time and the leg.
- Each step fits its `deadline`. It needs both legs, its `work`, the time for its `sends` and `bytes`, and its reply's gaps. Between two blocks, it needs the longer of the `gap` and the tool's leg, and not both.

### Silence

A side is silent once it has sent only pongs, or nothing, for the shorter `silence`. If the other side gave neither `idle` nor `answer-here`, that time only counts for a tractor, and only from when it has a request to answer. A `cancel` or another request doesn't start the count again.

A request has a limit of its own. It ends in `failed TAG silent` once the shorter `silence` has passed since it was asked, and since the tractor last said anything about it.

### "Still here"

A keep-alive is the other side's "still here", which the relay sends to a side that gave `idle`. If a long request would use up too much of what's left of the tractor's `idle`, one goes just ahead of it.

A request that is the tool's "still here" counts as `here`, and is never forwarded or refused. With `answer-here=1`, each gets one `here HEX` at once, with the tractor's "still here", procedure or not, and even while another request is open. It gets none, then or later, if the sides aren't linked or the tractor is silent.

A tractor may answer a keep-alive in the middle of a request, and the relay knows two such answers. One is exactly the tractor's "still here". The other is an objection, which has the size of the "please wait" for the tool's "still here", and differs from that in the last byte at most. So with `wait=7fss78 tool-here=3e80`, it's `7f3e` and any one byte.

Either is called a *stray reply*, unless the request has the same first byte as the tool's "still here", which it does answer. A stray reply is dropped, and the request stays open. Sent on one line, it counts just as `here` does, even between two pieces of a reading.

### Sending a message that expects no answer

`send TAG HEX` is for messages such as `1083` and `8582`, which the tractor only answers to object. It's taken or refused just as a `request` is, and the tractor gets an ordinary `request N HEX`.

Until it goes out it's the open request, so it can be held, be canceled or fail, and another gets `busy`. It never gets "please wait", and never starts the count of the tractor's silence. Once it has gone out, it can't be canceled, fail or go out again. The tool gets `sent TAG`, and may then ask again at once.

Without a `rate`, `sent` comes as the `send` goes out. With one, it waits from then for the bytes' time at that rate, plus a quarter, so that the next step doesn't queue behind them. Until then, another `request` or `send` gets `busy`. It only comes early if its own `late` or `unlinked` is due, and then comes just before that.

The relay remembers the last eight that have gone out, until either side leaves. For each, the tractor's first reply that's whole on one line reaches the tool at once as `late TAG HEX`, even while another request is open. That leaves out its "please wait" and a stray reply. Give those eight different tags, to tell which one a `late` is for.

`sent` and `late` are notices for the tool's adapter. They take no part in the pace or the tool's timers, so a `late` is never split into frames, and may come between two frames of a reply.

### Riding out a dropped connection

A redial repeats the seated tractor's token and fields, apart from `got`, and takes the seat at once. If the old connection is still open, it gets `bye replaced`, and nothing more from it counts. If the sides aren't linked, the redial is a new tractor.

A linked tractor with a session is away from when it loses its connection or redials, until it has answered three pings on one connection. The tool gets one `away` and then `back`, when the running procedure is judged again. Meanwhile:

- The procedure, the open request and the reply so far are kept. `start` gets `not-started away`, and like any `start` it ends the running procedure.
- Each time that the tractor has no connection, its seat is held for its own `silence`, and then it leaves. The hold ends sooner if the tool leaves or another tractor is admitted. There's no hold after any `bye`.
- Requests are taken as usual, and held while there's no connection. For the tractor's silence, a held `request` counts as sent.
- The tool's timers are served within the usual limits. A drop or a redial isn't a line from the tractor, and doesn't put off a request's limit.

A tractor's adapter has to remember three things:

- **Its session ID,** of up to 32 letters, digits, hyphens and underscores. Choose a new one whenever the adapter or its device has lost its state, as when the device's `idle` runs out during a drop.
- **`got`,** the number of the last request that it received whole since `welcome`, or 0.
- **Each `reply` and `part` line for that request,** in order, including "please wait" and "still here", and any that the device gives while there's no connection. Lines under an earlier number aren't among them, and aren't counted in K.

When the connection fails or goes quiet, stop reading it, drop any half line, and only then dial with the same fields and the current `got`. A working leg brings a `ping` twice a second, or once a round trip if that's longer. Don't wait for the old connection to time out, since `bye silent` ends the procedure. Then go by the first line:

| First line | What to do |
|-|-|
| `resumed N K`, where N is `got` | Send the lines for N that follow the first K, each from its beginning. Don't ask the device again |
| `resumed N K`, for another N | Forget the old lines. `request N` follows, unless it fails or is canceled first |
| `resumed` | Forget the old lines, since no request awaits a reply |
| `welcome` | Forget the old lines, and set `got` to 0. The link and any procedure start over |

`resumed` also means that the sides are linked. Answer pings and say `here` again at once, and send `quit` before hanging up for good.

## Limits

### Sizes

- A time may be up to 600,000 ms. A line carries up to 4,096 bytes of a message, and a reply may have 1 MiB in all.
- A line has 8,256 bytes at most before its newline, so a `start` with 256 steps can get `bye bad length`. One step may stand for many requests.

### Choosing `silence` and `rate`

- `silence` has to outlast the half second between two `here` lines plus the leg's worst stall.
- Hex doubles each byte on the wire, so a leg that carries 16,000 bytes a second has a `rate` of 8,000 at most.
- Each line also has some 25 bytes of words and numbers, which only the added quarter allows for. So give a lower `rate` if many short messages go in a row, or if replies come in small pieces. At `rate=8000`, 40,000 bytes in pieces of 7 took 13 s, against a deadline of 6.3 s.

### What a tractor's adapter has to do

- It has to split a reply whose one line would take longer than the `silence` to cross.
- It has to say "please wait" as it works, if a step's `work`, the tractor's round trip and the time for the request's bytes together outlast the shorter `silence`. Such a step still starts, but would end in `failed TAG silent`, even if the tractor says `here`.
- It must not say "please wait" between two pieces of a reading, since that garbles the reading.
- It has to put a stray reply on one line in the middle of a reading, since one in pieces garbles it too.
- It has to put an objection to a `send` on one line, since other lines under that number are dropped.
- It has to hold back the answers to a keep-alive that the relay can't tell from real ones. The relay only knows an objection if `wait` has an `ss` before its last byte. It passes on any other, as it does whatever else a tractor says to a keep-alive.

### What a verdict leaves out

- Only the sizes that a procedure declares are checked, so give each long step its `sends`.
- A step can still wait behind the bytes of a long `request` that was canceled, or of a message whose tool has left. A new tool doesn't wait for those, so its first step can be late.
- A ping that waits behind a long request or `send` counts as delay, and so does a pong behind a long reply. That can bring a `slow`, or have the same procedure refused, until it's no longer among the last 16, which takes 8 s or more.
- Nothing can promise that the network stays as it was measured or described, or that it keeps the gaps between frames.

### What a tool can't be sure of

- **`sent` doesn't say that the message arrived.** A drop may lose it or its answer, even if the tractor redials in time, so hearing no objection doesn't show that the tractor agreed. Where that matters, use a `request` that the tractor has to answer.
- A `send` of the tool's own "still here" counts as `here`, as such a `request` does, so it gets no `sent`.
- Dropping an answer from before a restart rests on chance, since nothing is saved. Each time that the relay starts, it numbers requests upward from a random point below 10^15. So an old number is a given new one at most once in 10^15 times, whatever the clock says. Numbers from before a `welcome` may be higher or lower than those after it.

## What's proved and what's only tested

The numbers are those of the rules in NOTES.md. The proofs hold for any order of commands and any times. They're about what the relay hands over to a side's connection, which doesn't say that it arrives. Rules 1 and 9 leave out the tool's own "still here", which only counts as `here`.

1. **Replies.** It's proved that a reply's frames are the bytes that the tractor's side sent under that request's number, in order, and begin only once all of them have arrived. A stray reply is never played, and one on a single line leaves the request just as it was. Each request is refused or opened, and while the tool stays, an open one only ends with its last frame or with `failed`. While the relay runs, a link never uses a number twice. It's only tested that an answer from before a restart is dropped.
2. **Made-up messages.** It's proved that the relay only makes up the "please wait" and "still here" that both sides described, and that these never come as a `reply`, a `part` or a `late`.
3. **Silence.** It's proved that the relay makes up nothing for a side that's silent, and no "please wait" for a request that has run out its limit. It doesn't give up any sooner, and it asks to be woken then to say `silent` or `failed`. Neither a drop nor a redial puts that off.
4. **Procedures.** It's proved that a procedure starts exactly when the sides are linked, the tractor isn't away, and its timers and steps pass the checks above. A request is only taken within a procedure, and the tool is told whenever a new measurement changes the verdict, unless the tractor is away. For round trips of up to a day, a step's estimate is at least the sum of its legs, work, gaps and bytes, and at most a quarter more. It's only tested that playing a reply really takes that long. **It isn't proved that a procedure which starts will meet its deadlines,** since each step is judged as if nothing else were crossing the leg.
5. **Timers.** It's proved that each timer is counted from what really restarted it. While the relay covers for a side whose leg is fast enough, it asks to be woken in time for the next message, and never holds that back until it's too late. While it covers for the tool, a request only goes out if it can cross in what was left of the tractor's `idle` when the tool asked, or in a tenth of `idle`, or if the tractor has had a message since. With `answer-here`, each "still here" that earns an answer gets just one, ahead of any other message, unless the tractor falls silent or leaves first. It's only tested that no timer runs out from end to end, on slow legs and on thin ones.
6. **Pace.** It's proved that a reply's frames are never released larger or closer together than the tool asked, or beyond a block without the tool's own `next`. The relay asks to be woken for each frame.
7. **Seats.** It's proved that a connection only reaches a link once its token is accepted, and then only acts in the seat that the token names, if that was free or held, or if it's a redial. It neither changes nor hears from another link. It gives up that seat and no other, and does nothing more once it's lost or replaced. It's only tested that the library accepts just the right token, and what a stranger's goodbye says.
8. **Drops.** It's proved that a drop, or a redial within the hold, keeps the link, the procedure, the request and the reply so far, and that the hold, `away`, `back` and `resumed` are as described above. Only a redial has a request sent again, and just when its `got` is another number and no line of the reply has come. So "at most once" rests on the adapter's `got`. It's only tested that a closed or reset connection counts as lost, that a `bye` or a `quit` leaves no hold, and that an adapter which follows the steps above gets each request once and its reply through whole.
9. **Sends.** It's proved that a `send` is taken or refused as a `request` is. While the tool stays, one that's taken ends in one `failed`, or in one `sent` at just the time given above. Once it has gone out, it never fails or goes out again. It gets no "please wait", and doesn't touch the count of the tractor's silence.
10. **Late answers.** It's proved that a `late` comes for just the replies given above, with that `send`'s tag and the tractor's bytes, and leaves any open request, its reply and the tool's timers as they were.
11. **The step after a send.** It's proved that a tool can't ask again until its `send` has had time to cross at the `rate`, unless the tractor has answered it or left. It's only tested, on simulated thin legs, that the next step is then on time.

It's also proved that a connection writes what its link hands over, in order, and otherwise only a goodbye. It never waits for a write while it serves a side, and only asks to sleep past the time that the link asked for when the network has no room for more. No index, sum or range check in the relay's own code can fail, short of a 64-bit count running out. Two things are checked at run time: that a token's name is a seat, and that a seated connection's link exists.

All of the rules also rest on three jobs that are only tested:

- **Reading and writing lines.** It's proved that a side can only give its own commands, but not that the numbers, bytes, fields and steps are read as they were written, or written as they were meant.
- **Waking and hanging up.** Tests show that one side's connection wakes the other's, and that a connection wakes on time, doesn't spin and hands on every line, even from a side that reads slowly. They also show that a side is hung up on just when it has sent nothing, is far behind or has been replaced.
- **Some notices.** Only tests cover `welcome`, `linked`, `not-started unlinked`, a `silent` that's repeated after `resumed`, and the names and numbers in `too-slow`. The same goes for no notice coming without cause, apart from `sent` and `late`.

The tests include generated orders of events, devices with strict timers on a simulated network, thin legs, restarts, connections that are cut at any byte, outsiders beside a link that's in use, and the largest messages on 100 real links, half of which drop as they answer.

## The code

All of these are in src/.

| To find | Look in |
|-|-|
| How a connection is run | talk.stet reads from it, outbox.stet writes to it, and hub.stet holds the links |
| What passes between two sides | link.stet, whose type is in link_state.stet. party.stet has what's kept for either side, and tool.stet has the rest for the tool. cover.stet says whether the relay may speak for a side |
| A request | pending.stet until its reply is whole, and then playback.stet |
| A `send` | pending.stet until it goes out, and then sends.stet |
| How delay is measured and judged | leg.stet, timing.stet and procedure.stet |
| The lines | protocol.stet, description.stet and fields.stet |
| A rule's claims | Its file in rules/, which names any other module that has some, and under its number in link_state.stet |
| Tests of one link, with no network | link.tests, and the generated ones in harm.tests, drops.tests and sends.tests. They share bench.tests |
| Tests of the whole relay, on a simulated network | scenes/, which has a file for each subject. They share relay.tests and device.tests there |

`stet prove` proves the claims. `stet test --scripts` runs the tests, and then test/run.stet, which drives the built relay over real sockets.
