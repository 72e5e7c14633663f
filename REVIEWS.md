# Reviews

## 2027-01-09, at afbf217

I found one bug, which takes long `send`s on a thin leg. Nothing that I tried brought an invented or
misdelivered result, a request carried out twice, or a panic.

Unless an input says otherwise, both sides give `silence=2000 wait=7fss78 tool-here=3e00 tractor-here=7e00`,
and the tool gives `answer=50 patience=5000`. Both answer pings and say `here` twice a second, they're
linked, and the tool waits for each `sent`.

### Bug: a procedure is started, and then misses its deadline or fails, if its steps include long `send`s

The tractor gives `rate=8000`, and its leg is just as described: it takes in 16,000 bytes of lines a second,
with no other delay. It answers `22f190` at once with `6201`. BLOCK is 4,096 bytes of `36`.

**A deadline is missed, with no warning.** About 0.1 s after `linked`, the tool sends:

    start block,sends=4096 check,deadline=300,sends=3,bytes=2
    send 1 BLOCK
    request 2 22f190

It got `started`, `sent 1` after 1 ms, and `reply 2 2 6201` 516 ms after it asked, where the deadline is 300.
No `too-slow` or `slow` came, then or in the 2.5 s that followed. Whether one does depends on when the next
ping is due.

**A healthy tractor's request fails, and is carried out afterwards.** The tool starts eight steps of
`block,sends=4096` and then `check`, sends `send T BLOCK` with T from 1 to 8, and then `request 9 22f190`. It
got `started`, all eight `sent` within 1 ms, `failed 9 silent` at 2.0 s, and only then `slow`, at 2.5 s. The
tractor got request 9 at 4.1 s.

**The right answer** is that each procedure is either refused, or runs within its limits. Every size was
declared, and the link was as measured and described. SPEC.md refuses a procedure whose deadlines can't be
met, and so does rule 4 in NOTES.md. With `request` in place of each `send`, and a tractor that answers them,
both procedures run over the same leg, and `check` takes 3 ms.

### For the owner to decide

I saw each of these. README.md, NOTES.md or a ticket allows it, but it could hurt a user.

1. **A request can succeed although the `send` before it was lost.** A tractor with `session=a got=0` stops
   reading. The tool sends `send 1 8582`, gets `sent 1`, and sends `request 2 3101ff00`. The tractor resets
   its connection, and redials with `got=0`. It gets only the erase, and the tool gets `sent 1`, `away`,
   `reply 2 2 7101` and `back`. The redial's `got` shows that `8582` never arrived. Should the tool be told,
   before the erase goes out without it?
2. **A `send` of the tool's own "still here" gets no `sent`, `failed` or `refused`.** `send 1 3e00` got
   nothing, so a tool that waits for each `sent` stalls. README.md's sample has `tool-here=3e80`, which is
   just the kind of message that a tool would `send`. This is an open question in NOTES.md.
3. **An objection in two pieces is dropped without a word.** After `send 1 1083`, the tractor says
   `reply A 3 7f10` and `part A 22`. The tool gets only `sent 1`, as if the tractor had no objection.
4. **A step can start and then fail as `silent`, although its `work` is within the `silence`.** With the
   tractor 800 ms away, `start erase,deadline=5000,work=1500` got `started`. The tractor took 1,500 ms with no
   "please wait", and the tool got `failed 1 silent` at 2.0 s. You let such steps start, but README.md only
   warned of `work` that's longer than the `silence` by itself.
5. **A reply on one long line can cost the link.** With `rate=500` and `silence=5000` on both sides,
   `start r,deadline=20000,bytes=4096` got `started`. The tractor sent the reply as one line, at that rate.
   The tool got `failed 1 silent` at 5.0 s, and the tractor got `bye silent` at 5.5 s, while its bytes were
   still arriving. README.md gives this limit for a request, but doesn't tell an adapter to split a reply.
6. **A "please wait" between two pieces of a reading garbles it,** where a "still here" doesn't.
   `reply N 4 62f1`, `reply N 3 7f2278` and `part N 9041` gave `failed 1 garbled`.

### What else I tried

All of it was on the built relay, over real sockets.

- **Sends:** the heart of the ticket's cases 2, 3, 5, 6 and 7. A `late` while a reply waits for `next`, under
  the open request's tag, from a silent tractor, and just before a close or a reset. A held `send` that runs
  out its limit or its hold, and sends to a tractor that has stopped reading.
- **Drops:** 20 links at once, each with 600 mixed sends and requests, and an adapter written from README.md.
  It closed, reset or abandoned its connection at least ten times a second, often in the middle of a line.
  Every reply was whole, nothing arrived twice or out of order, and each `late` had the right tag and bytes.
- **Odd input:** tabs, CRLF, upper-case hex, the largest tag and the next, 4,096 and 4,097 bytes, a redial
  that's cut short in its `got`, and a reply that trickles in across line ends.
- **Size:** 1 MiB replies in pieces and frames of 1, 7 and 4,096 bytes (2.7 s at most), 5,000 sends of 4,096
  bytes (1.2 s), 4,100 steps, two million `here` lines, and 3,000 strangers. Meanwhile, another link with
  50 ms timers never went more than 27 ms without a message.
- **The server:** a redial while strangers fill every slot, and a shutdown while a `send` is held.
