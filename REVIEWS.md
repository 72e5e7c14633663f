# Reviews

## 2027-01-09, at afbf217

I found one bug, which takes long `send`s on a thin leg. Nothing that I tried brought an invented or
misdelivered result, a request carried out twice, or a panic.

Unless an input says otherwise, both sides give `silence=2000 wait=7fss78 tool-here=3e00 tractor-here=7e00`,
and the tool gives `answer=50 patience=5000`. Both answer pings and say `here` twice a second, they're
linked, and the tool waits for each `sent`.

### Bug: a procedure is started, and then misses its deadline or fails, if its steps include long `send`s

The tractor gives `rate=8000`, and its leg is just as described: it takes in 16,000 bytes of lines a second,
with no other delay. It answers `22f190` at once with `6201`. BLOCK is 4,096 bytes of `36`.

**A deadline is missed, with no warning.** About 0.1 s after `linked`, the tool sends:

    start block,sends=4096 check,deadline=300,sends=3,bytes=2
    send 1 BLOCK
    request 2 22f190

It got `started`, `sent 1` after 1 ms, and `reply 2 2 6201` 516 ms after it asked, where the deadline is 300.
No `too-slow` or `slow` came, then or in the 2.5 s that followed. Whether one does depends on when the next
ping is due.

**A healthy tractor's request fails, and is carried out afterwards.** The tool starts eight steps of
`block,sends=4096` and then `check`, sends `send T BLOCK` with T from 1 to 8, and then `request 9 22f190`. It
got `started`, all eight `sent` within 1 ms, `failed 9 silent` at 2.0 s, and only then `slow`, at 2.5 s. The
tractor got request 9 at 4.1 s.

**The right answer** is that each procedure is either refused, or runs within its limits. Every size was
declared, and the link was as measured and described. SPEC.md refuses a procedure whose deadlines can't be
met, and so does rule 4 in NOTES.md. With `request` in place of each `send`, and a tractor that answers them,
both procedures run over the same leg, and `check` takes 3 ms.

### For the owner to decide

I saw each of these. README.md, NOTES.md or a ticket allows it, but it could hurt a user.

1. **A request can succeed although the `send` before it was lost.** A tractor with `session=a got=0` stops
   reading. The tool sends `send 1 8582`, gets `sent 1`, and sends `request 2 3101ff00`. The tractor resets
   its connection, and redials with `got=0`. It gets only the erase, and the tool gets `sent 1`, `away`,
   `reply 2 2 7101` and `back`. The redial's `got` shows that `8582` never arrived. Should the tool be told,
   before the erase goes out without it?
2. **A `send` of the tool's own "still here" gets no `sent`, `failed` or `refused`.** `send 1 3e00` got
   nothing, so a tool that waits for each `sent` stalls. README.md's sample has `tool-here=3e80`, which is
   just the kind of message that a tool would `send`. This is an open question in NOTES.md.
3. **An objection in two pieces is dropped without a word.** After `send 1 1083`, the tractor says
   `reply A 3 7f10` and `part A 22`. The tool gets only `sent 1`, as if the tractor had no objection.
4. **A step can start and then fail as `silent`, although its `work` is within the `silence`.** With the
   tractor 800 ms away, `start erase,deadline=5000,work=1500` got `started`. The tractor took 1,500 ms with no
   "please wait", and the tool got `failed 1 silent` at 2.0 s. You let such steps start, but README.md only
   warned of `work` that's longer than the `silence` by itself.
5. **A reply on one long line can cost the link.** With `rate=500` and `silence=5000` on both sides,
   `start r,deadline=20000,bytes=4096` got `started`. The tractor sent the reply as one line, at that rate.
   The tool got `failed 1 silent` at 5.0 s, and the tractor got `bye silent` at 5.5 s, while its bytes were
   still arriving. README.md gives this limit for a request, but doesn't tell an adapter to split a reply.
6. **A "please wait" between two pieces of a reading garbles it,** where a "still here" doesn't.
   `reply N 4 62f1`, `reply N 3 7f2278` and `part N 9041` gave `failed 1 garbled`.

### What else I tried

All of it was on the built relay, over real sockets.

- **Sends:** the heart of the ticket's cases 2, 3, 5, 6 and 7. A `late` while a reply waits for `next`, under
  the open request's tag, from a silent tractor, and just before a close or a reset. A held `send` that runs
  out its limit or its hold, and sends to a tractor that has stopped reading.
- **Drops:** 20 links at once, each with 600 mixed sends and requests, and an adapter written from README.md.
  It closed, reset or abandoned its connection at least ten times a second, often in the middle of a line.
  Every reply was whole, nothing arrived twice or out of order, and each `late` had the right tag and bytes.
- **Odd input:** tabs, CRLF, upper-case hex, the largest tag and the next, 4,096 and 4,097 bytes, a redial
  that's cut short in its `got`, and a reply that trickles in across line ends.
- **Size:** 1 MiB replies in pieces and frames of 1, 7 and 4,096 bytes (2.7 s at most), 5,000 sends of 4,096
  bytes (1.2 s), 4,100 steps, two million `here` lines, and 3,000 strangers. Meanwhile, another link with
  50 ms timers never went more than 27 ms without a message.
- **The server:** a redial while strangers fill every slot, and a shutdown while a `send` is held.

## 2027-01-09, at b7486a1

A second look, where the review above didn't go. The code is the same, so its bug still stands. I found two
more, and both are in the verdict on a procedure. I saw no panic and no lost reply.

Unless an input says otherwise, both sides give `silence=5000 wait=7fss78 tool-here=3e00 tractor-here=7e00`,
and the tool gives `answer=50 patience=5000`. Both answer pings and say `here` twice a second, and they're
linked. A slow or thin leg was a proxy in front of the built relay.

### Bug: a started procedure lets the tractor's `idle` run out, although the step was checked as README.md says

The tractor gives `idle=2000 rate=2800`, and its leg is just as described: 5,600 bytes of lines a second each
way, with no other delay. It answers at once. BLOCK is 4,096 bytes of `36`. The tool sends the first line, and
then the second 0.9 s after the tractor has had a `here 3e00`:

    start block,deadline=2000,sends=4096,bytes=2
    request 1 BLOCK

It got `started`. **The tractor then went 2,367 ms without a message,** from that `here` until the request had
arrived, so a real one would have dropped its session just before the block. The step itself took 1,470 ms.
`slow` came 0.6 s after the request had gone out.

It depends on when the tool happens to ask: the tractor went 1,518 ms without a message if that was 0.05 s
after the `here`, and 2,070 ms if it was 0.6 s after. With `idle=5000 rate=1200`, `deadline=5000` and a request
2.3 s after the `here`, it went 5,721 ms.

**The right answer** is that the procedure is refused, or that the tractor gets a message at least every
2,000 ms. That's rules 4 and 5 in NOTES.md. README.md says that a request has to cross within `idle`, which this
one did, and that `sends` with a `deadline` no longer than that timer gets it checked, which this step had. No
`send` is involved, and there's only one request.

### Bug: a step that fits easily is refused, if the tool gives both `gap` and a small `block`

The tool gives `frame=7 gap=20 block=1`, and its round trip is about 22 ms. It says `next` as each frame
arrives. The tractor's leg takes no time, and it answers at once with 700 bytes.

    start read,deadline=4000,bytes=700

It got `too-slow step read 5345 4000` and `not-started slow`. Started with no deadline, **the same step took
2,298 to 2,319 ms** in three runs. With `block=2`, it was said to need 3,880 ms and took 2,102. With `block=8`,
it was 2,823 and 2,058.

**The right answer** is `started`, with about 2,900 ms needed at most. Rule 4 in NOTES.md says that a procedure
which fits isn't refused, and rule 4 under "What's proved" says that an estimate is at most a quarter more than
the time that the step takes. This one is 2.3 times that. It does follow the sum that README.md gives under "The
protocol", so the two passages disagree.

### For the owner to decide

I saw each of these. None is clearly ruled out, but each could hurt a user.

1. **A long procedure costs the tool its link.** A `start` with 256 steps, from
   `block1,deadline=2000,sends=4096` to `block256,…`, which is a 1 MiB flash, got `bye bad length`, and the
   tractor got `unlinked`. With 240 it started. No page says that a line is limited to 8,256 bytes.
2. **An objection to the relay's own keep-alive can take the place of the answer.** During
   `request 1 3101ff00`, the relay sent `here 3e00`. The tractor said `reply N 3 7f3e21` ("busy") to that, and
   then `reply N 3 7f3172` for the failed erase. The tool got only `reply 1 3 7f3e21`. `7f3e78` does the same.
   Rule 8 only covers `7e00`, and README.md doesn't tell an adapter to hold these back.
3. **After a restart, an old answer can pass for a new one.** The tractor had `request 1 3101ff00` when the
   relay was restarted. It dialed again and got `welcome`. The new tool's `request 7 3101ff01` was number 1 too,
   and the old erase's `reply 1 4 7101ff00` reached the tool as `reply 7 4 7101ff00`. NOTES.md forbids that reply.
   README.md, which an adapter's author reads, only says to forget the old lines.
4. **One long request gets its own procedure refused.** After the block in the first bug, which met its
   deadline, the same `start` got `not-started slow` for 7.6 s. README.md only warns of this for a long reply.
5. **A reply in small pieces misses its deadline.** With `rate=8000`, on a leg of 16,000 bytes a second as in
   README.md, `start log,deadline=6300,bytes=40000` got `started`. The reply took 5.0 s in pieces of 4,096 bytes,
   5.3 s in pieces of 64, and 7.9 s in pieces of 7. README.md allows "as many pieces as it likes", and doesn't
   say that `rate` has to allow for the words on each line.
6. **Saying `here` twice a second isn't always enough.** Both sides gave `silence=1000`, and the tool
   `answer-here=1`. A third of the tractor's writes were delayed by 700 ms, which the pings had measured.
   `start p` got `started`, and then `silent tractor` came every few seconds, and 15 of the tool's 300 "still
   here" went unanswered. With `silence=2000`, all were answered.
7. **Now and then two frames leave closer together than the `gap`.** With `gap=10`, by the kernel's timestamps
   on the loopback address, 7 gaps in 8,000 were short, and the shortest was 3.4 ms. Load didn't make it worse.
   README.md only warns that the network may not keep the gaps.

### What else I tried

- **Estimates against the clock:** gaps of 1, 2, 3 and 5 ms, and `block` of 1 and 8, all met their estimates.
- **Endings:** a 1 MiB reply followed at once by a half-close, with and without a session or `quit`. A new
  tractor while the last one's reply waits for `next`. A stale redial that arrives after a good one.
- **A stall:** the relay was stopped for 1 s, and for longer than the `silence`, with a request open. The link,
  the reply and its gaps all survived.
- **Spinning and leaks:** a tool that doesn't read, half a line, a held seat, a silent tractor and a paused
  reply use next to no processor time. 12,000 dials and resets left memory and open files as they were.
- **Neighbors:** beside 800 linked pairs, or 50 links that played 1 MiB replies without a break, a tool with
  50 ms timers never went more than 36 ms without a message.
- **`TOKENS`:** empty, repeated and badly named ones stop the relay from starting. One with a space inside is
  accepted, although no first line can give it.
