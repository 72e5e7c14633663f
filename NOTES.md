# Notes

## Rules that must always hold
1. **Replies.** Every reading or success that my tool gets is what the tractor said, whole, in answer to
   that very request. Within [the limits](README.md#limits), neither what the tractor says to a keep-alive
   nor an answer from before a restart takes its place, or costs me the real answer.
2. **Made-up messages.** The relay only makes up messages that both sides called "still here" or "please
   wait".
3. **Silence.** Once the other side has been silent too long, the relay stops pretending that it's there,
   and says so. Nothing is made up for a tractor that's silent or gone, and dropping and redialing never
   prolong its cover.
4. **Procedures.** A procedure that the link, as measured and described, is too slow for is refused before
   any of it reaches the tractor, and one that fits isn't.
5. **Timers.** While the other side is there and the link is as measured and described, none of my timers
   runs out. That includes the tractor's `idle` while a started procedure's declared bytes cross, whenever
   my tool asks.
6. **Pace.** A long reply never comes faster than my tool asked for.
7. **Seats.** Only someone with the token for my tractor's link can talk to it, or answer in its name.
8. **Drops.** However often its connection drops, my tractor gets each request at most once, and my tool
   gets the reply to a `request` whole and unchanged, or `failed`. A drop that's mended within the limits
   costs me neither the procedure nor that reply. It may lose a `send` that has gone out, or its answer.
9. **Sends.** Each `send` that's taken ends in one `sent` or one `failed`, so long as my tool stays.
10. **Late answers.** A `late` has the tractor's bytes unchanged, and leaves any open request and its reply
    as they were.
11. **The step after a send.** On a link that's as measured and described, a `send`'s bytes never make the
    next step late, within README.md's limits on [the `rate`](README.md#choosing-silence-and-rate) and on
    [what a verdict leaves out](README.md#what-a-verdict-leaves-out).

## Other rules

### Connections
- The sides are linked once each has answered three pings. A pong with the wrong number is ignored.
- A side gets `bye taken` while another connection has its seat, unless it's a redial.
- Of two sides that disagree, the later one is turned away. If both call a real success "please wait",
  the relay can't know better.
- An unknown or repeated field, or a line that isn't one of that side's commands, ends the connection.
- A side may read as slowly as it likes while it keeps sending lines, but is dropped once 1 MiB of notices
  is waiting for it. A connection that ends while the side is behind is reset, with no `bye`.

### Procedures
- A procedure ends when either side leaves. An open request, or a `send` that's waiting for its `sent`,
  outlives `start` and `end`.
- Requests still go through after `slow`, since the next may be the one that stops an actuator. A
  procedure may start while the tractor is silent, since it may be the one that revives it.
- Steps are only judged, and not matched to requests or timed as they run. A step's name is spelled like a
  session ID.

### Requests and replies
- A request or a `send` has gone out once it's queued for a connection, so a `cancel` can't call it back
  from a tractor that reads slowly. The tractor isn't told of a `cancel`.
- A request to a silent tractor is still forwarded, and stays open for one limit. It gets no "please
  wait" until the tractor speaks, so the tool's own timer may run out first.
- A `send` that can't go out within the shorter `silence` fails as `silent`, which by itself brings no
  `silent tractor`.
- A reply to anything but the open request or a remembered `send` is dropped.
- A stray reply in several pieces puts off the request's limit, since its first piece could begin
  the answer. One on a single line doesn't, even if the same bytes are also the "please wait".
- A reply that has arrived whole is still played after `unlinked`, and waits for `next` for as long as
  the tool stays.
- The `gap` is kept between the frames of one reply, and not before its first.
- A `next` before the block has ended, and a `next` or `cancel` for a tag that isn't open, do nothing.

### "Please wait" and "still here"
- Keep-alives begin when the sides are linked, procedure or not. A side that's already silent by then
  is reported as `silent` at once.
- A "please wait" or a keep-alive goes when half of its timer's slack is used, but never sooner than a
  tenth of the timer. Any other message to a side stands in for its keep-alive, even just after `resumed`,
  unless it's a long request.
- A request or a `send` is long if its bytes' time at the `rate`, plus a quarter, is over a tenth of the
  tractor's `idle`. One keep-alive goes ahead of it if it's asked once over half of the slack is used,
  counting that time as delay.
- A side's `here` and the tractor's own "please wait" aren't passed on, since the relay sends its own.
- The answer to a tool's "still here" goes ahead of a reply's remaining frames, and takes no part in their
  `gap` or `block`. If it's waiting for room to be written when the tool is due `silent tractor` or
  `unlinked`, it's dropped.

### Redials
- A redial's fields are compared by what they mean, so their order and the case of their hex may differ.
- A tractor's connection is lost when it's closed or reset from the far end. One that only hangs is still
  open, so the tool gets no `away` until the redial, and `unlinked` if `bye silent` comes first.
- After `resumed`, a tractor is told `silent tractor` or `silent tool` if that holds then, even if it was
  told before. Any other notice that it missed is dropped. Ping numbers carry on from the old connection.
- If the tool leaves between a redial and `back`, the tractor gets `unlinked` and keeps its seat.
- A limit that runs out no later than a hold does is announced first, so that request fails as `silent`.
