# Notes

## Open questions
SPEC.md is a brief, so these are my decisions, for the owner to confirm.

- **Which wire format?** It names none. The relay speaks lines over TCP to an adapter at each end, and
  treats the diagnostic messages as opaque bytes. It doesn't speak CAN, DoIP or J1939 itself.
- **Who says that a message is harmless?** Both sides have to, in the same words, or they aren't linked.
  If both call a real success "please wait", the relay can't know better.
- **How long is "too long"?** Each side names a limit, and the shorter one applies.
- **What if the link slows down after a procedure has started?** The tool is warned, but its requests
  still go through, since the next one may be the one that stops an actuator or finishes a flash.
- **Is bandwidth part of "the measured delay"?** Only round trips are measured. A step that moves a lot
  of data over a thin link has to count that time in its `work`.

## Rules that must always hold
1. Every reading or success that my tool gets is what the tractor said, whole, in answer to that very
   request.
2. The relay only makes up messages that both sides called "still here" or "please wait".
3. Once the other side has been silent too long, the relay stops pretending that it's there, and says so.
4. A procedure that the link is too slow for is refused before any of it reaches the tractor, and one
   that fits isn't.
5. While the other side is there and the link is as measured, none of my timers runs out.
6. A long reply never comes faster than my tool asked for.
7. Only someone with the token for my tractor's link can talk to it, or answer in its name.
