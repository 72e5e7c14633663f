// What a link holds, and the claims that cover all of its methods, under their rules in NOTES.md.
//
// Each claim on `every method` leaves out `party`. That's only an accessor, which changes nothing,
// but a method that lends a place can't have such a claim. Its callers are still held to them.
part of link

// A linked tractor with a session is away from when it loses its connection or redials, until its
// new leg is measured.
type Presence = present | held(until: MonotonicTime) | returning

pub type Link {
  tool: Tool? = none,
  tractor: Party? = none,
  is_linked: Bool = false,  // Both sides are here, and have been told that both legs are measured.
  presence: Presence = :present,  // the tractor's
  last_number: Int,  // The next request gets the one after this.
  pub readonly connection_count: Int = 0,  // the number of the latest connection to take a seat
}
  // ## Rule 1, replies
  // No two requests get the same number.
  claim if @pending() is some(pending) { pending.number <= @last_number }
  claim every method except [party] { @last_number >= old @last_number }

  // Only a side's command opens a request or adds to its reply.
  claim every method except [receive, ask, party] {
    @adds_nothing_to(old self)
      and if @pending() is some(pending) { old @pending()?.line_count == pending.line_count }
  }

  // Nothing else moves a reply along or drops it.
  claim every pub method except [receive, next_message] {
    @tool is none or @playback() == old @playback()
  }

  // ## Rule 2, made-up messages

  // Both sides mean the same by each message that the relay may make up.
  claim if @tool is some(tool) and @tractor is some(tractor) {
    tool.party.description.vocabulary == tractor.description.vocabulary
  }

  // ## Rule 3, silence

  // A request only waits while there's a tractor to answer it, and by the shorter silence limit.
  claim if @tool is some(tool) and tool.exchange is :awaiting(pending) {
    @tractor is some(tractor)
      and pending.silence == min(tool.party.description.silence, tractor.description.silence)
  }

  // Only its own line makes a side seem to have spoken.
  claim every method except [receive, join, party] {
    every side: Side {
      @spoke_at(side) is none or @spoke_at(side) == (old self).spoke_at(side)
    }
  }

  // A tractor owes a word from when a request is sent to it or held for it, and only its own line
  // changes that.
  claim @tool?.party.owes_since is none
  claim if @pending() is some(pending) and (pending.is_forwarded or @held_until() is not none) {
    @tractor?.owes_since is not none or not pending.expects_answer
  }
  claim every pub method except [join, disconnect, receive, next_message] { @keeps_debt(old self) }

  // Cover only stops when a side leaves, or when its silence is announced.
  claim if @is_uncovered(:tool) or @is_uncovered(:tractor) { @is_linked }
  claim every pub method except [take_notices] {
    every side: Side {
      if @is_uncovered(side) { (old self).is_uncovered(side) }
    }
  }

  // No notice is lost before it's sent, unless its connection is.
  claim every pub method except [join, take_notices] {
    every side: Side { @keeps_notices(old self, side) }
  }

  // ## Rule 4, procedures

  // A procedure only runs between two sides whose legs are measured, and only `start` begins one.
  claim if @is_linked {
    @tool is some(tool)
      and @tractor is some(tractor)
      and tool.party.leg.is_measured()
      and (tractor.leg.is_measured() or @presence is not :present)
  }
  claim if @tool?.procedure is not none or @pending() is not none { @is_linked }
  claim every method except [receive, start_procedure, party] {
    if @tool?.procedure is not none { old @tool?.procedure is not none }
  }

  // A procedure is never cut off. The methods that are left out here say when one ends.
  claim every pub method except [join, disconnect, leave, take_notices, receive] {
    @tool?.procedure == old @tool?.procedure
  }

  // Only a ping and its pong change what's known of a leg.
  claim every pub method except [join, receive, take_notices] {
    every side: Side { @keeps_leg(old self, side) }
  }

  // ## Rule 5, timers

  // A timer is the one that its side described, and only a message to that side restarts it.
  claim every method except [join, party] {
    (@tool is none or @tool?.expectations == old @tool?.expectations)
      and (@tool is none or @tool?.party.description == old @tool?.party.description)
      and (@tractor is none or @tractor?.description == old @tractor?.description)
  }
  claim every method except [next_message, party] { @keeps_request_timer(old self) }
  claim every method except [join, resume, next_message, party] {
    every side: Side { @keeps_idle_timer(old self, side) }
  }

  // An answer to the tool's "still here" is kept until it's sent, or the tractor is silent or gone.
  claim if @heres_due() > 0 {
    @tool?.expectations.answer_here == true and @is_linked and not @is_uncovered(:tool)
  }
  claim every pub method except [receive, next_message] {
    @heres_due() == if @is_linked and not @is_uncovered(:tool) { old @heres_due() } else { 0 }
  }

  // ## Rule 7, seats

  // The harm: a connection that was lost or replaced, and gets its seat back.
  claim every pub method {
    @connection_count >= old @connection_count and every side: Side {
      every number in 1..=(old @connection_count) {
        if @is_seated(side, number) { (old self).is_seated(side, number) }
      }
    }
  }

  // Only a redial moves a side to another connection.
  claim every pub method except [join] {
    every side: Side {
      if @party(side) is some(party) { (old self).party(side)?.connection == party.connection }
    }
  }

  // Nobody loses a seat but by leaving. The methods that are left out here say when a side leaves.
  claim every pub method except [join, disconnect, leave, take_notices] { @keeps_seats(old self) }

  // ## Rule 8, drops

  // Only a linked tractor with a session is ever away, and only its connection changes that.
  claim if @presence is not :present { @is_linked and @tractor?.description.session is not none }
  claim if @presence is :returning and @tractor is some(tractor) { not tractor.leg.is_measured() }
  claim every pub method except [join, disconnect, receive] {
    @presence == old @presence or not @is_linked
  }

  // No request counts as forwarded until it has been, and only a redial has one sent again.
  claim every pub method except [next_message] { @forwards_nothing(old self) }
  claim every pub method except [join, receive, next_message] {
    if @pending() is not none { @has_unsent_request() == (old self).has_unsent_request() }
  }

  // ## Rule 9, sends

  // A `send` that has gone out is never open again, and no line can answer two of them.
  claim every i, sent in @sends() {
    sent.number <= @last_number
      and (if @pending() is some(pending) { sent.number < pending.number })
      and every j in 0..i { @sends()[j].number < sent.number }
  }

  // One that's crossing is the last that went out. The methods that are left out here say when it
  // begins and ends.
  claim if @crossing() is some(crossing) {
    @sends().last() is some(sent)
      and sent.tag == crossing.tag
      and sent.number == crossing.number
      and not sent.is_answered
  }
  claim every pub method except [receive, take_notices, next_message] {
    if @is_linked { @crossing() == old @crossing() }
  }

  // The harm: a `sent` for what the tractor wasn't handed.
  claim every pub method except [next_message] {
    (every notice in @told_tool(old self) { notice is not :sent(_) })
      or (old @crossing() is not none and @crossing() is none)
  }

  // ## Rule 10, late answers

  // A `send` is remembered until either side leaves.
  claim @is_linked or @sends().is_empty()
  claim every pub method except [receive, next_message] {
    if @is_linked { @sends() == old @sends() }
  }

  // The harm: a `late` that the tractor didn't say.
  claim every pub method except [receive] { @tells_no_late(old self) }
