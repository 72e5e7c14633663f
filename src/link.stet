// One tool, one tractor, and all that passes between them. Nothing here waits or reads the clock.
//
// The type and the claims that cover all of its methods are in link_state.stet. Each claim here
// gives the number of its rule in NOTES.md, and is spelled out in that rule's file in rules/.
part link_state
part rules/terms, rules/replies, rules/made_up, rules/silence
part rules/procedures, rules/timers, rules/pace, rules/seats
part rules/drops, rules/sends, rules/late_answers

import ./cover { Cover }
import ./description { Hello, Side }
import ./fields { Bytes, ReplySize }
import ./leg { Leg }
import ./party { Party }
import ./pending { Pending }
import ./playback { Playback }
import ./procedure { Step }
import ./protocol { Command, Failure, Goodbye, Message, Notice, Piece }
import ./sends { Crossing, Sent }
import ./timing { with_margin }
import ./tool { Tool }

pub fn Link.new(last_number: Int) -> Link { Link { last_number } }

fn Link.party(self, side: Side) -> edit Party? {
  match side {
    :tool => (try @tool).party
    :tractor => try @tractor
  }
}

fn Link.tell_both(edit self, notice: Notice) {
  if edit @tool is some(tool) { tool.party.tell(notice) }
  if edit @tractor is some(tractor) { tractor.tell(notice) }
}

// ## Coming and going

// Returns false once the connection has been lost, or another has taken its seat.
pub fn Link.is_seated(self, side: Side, connection: Int) -> Bool {
  @party(side)?.connection == connection and (side is :tool or @presence is not :held(_))
}

// Seats a side that has dialed in, or returns why it can't.
pub fn Link.join(edit self, hello: Hello, now: MonotonicTime) -> Goodbye? {
  claim result == (old self).reason_to_refuse(hello)          // Rule 7
  claim @has_seated_only_newcomer(old self, hello, result)    // Rule 7
  claim @has_resumed_or_seated(old self, hello, result, now)  // Rules 7 and 8

  match hello {
    :tool(description, expectations) => {
      if @tool is not none { return :taken }
      if @tractor is some(tractor) and not tractor.agrees_with(description) { return :disagree }
      @connection_count += 1
      @tool = Tool.new(Party.new(description, @connection_count, now), expectations)
    }
    :tractor(description, got) => {
      is_redial = @tractor is some(seated) and seated.is_redialed_by(description)
      if @tractor is not none and not is_redial and @presence is not :held(_) { return :taken }
      if @tool is some(tool) and not tool.party.agrees_with(description) { return :disagree }
      @connection_count += 1
      if is_redial and @is_linked and not @is_hold_over(now) {
        @resume(got)
      } else {
        @leave(:tractor)
        @tractor = Party.new(description, @connection_count, now)
      }
    }
  }

  none
}

// Carries on with the linked tractor, over the latest connection.
fn Link.resume(edit self, got: Int) {
  proved require @is_linked and @tractor?.description.session is not none

  edit tool = @tool else return
  edit tractor = @tractor else return
  if @presence is :present { tool.party.tell(:away) }
  @presence = :returning
  tractor.reconnect(@connection_count, tool.resume_request(got))

  // It may have missed these.
  if tool.party.is_uncovered { tractor.tell(:silent(:tractor)) }
  if tractor.is_uncovered { tractor.tell(:silent(:tool)) }
}

// A side has lost its connection. Only a linked tractor with a session keeps its seat.
pub fn Link.disconnect(edit self, side: Side, now: MonotonicTime) {
  proved require @may_serve(side)

  claim @has_counted_held_request(old self, now)    // Rule 3
  claim @has_held_or_unseated(old self, side, now)  // Rules 7 and 8

  if side is :tool or not @is_linked or @tractor?.description.session is none {
    return @leave(side)
  }

  edit tool = @tool else return
  edit tractor = @tractor else return
  if @presence is :present { tool.party.tell(:away) }
  @presence = :held(now + tractor.description.silence)
  count_owed_answer(edit tractor, tool, @presence, now)
}

fn Link.is_hold_over(self, now: MonotonicTime) -> Bool {
  @presence is :held(until) and now >= until
}

pub fn Link.leave(edit self, side: Side) {
  claim @has_unseated(old self, side)  // Rule 7

  if edit @tool is some(tool) { tool.finish_send() }
  if @is_linked { @tell_both(:unlinked) }
  if edit @party(side.other()) is some(other) { other.is_uncovered = false }
  if @presence is :held(_) { @tractor = none }
  @is_linked = false
  @presence = :present
  match side {
    :tool => @tool = none
    :tractor => {
      @tractor = none
      if edit @tool is some(tool) { tool.lose_tractor() }
    }
  }
}

fn Link.link_if_measured(edit self) {
  tool = @tool else return
  tractor = @tractor else return
  if @is_linked or not tool.party.leg.is_measured() or not tractor.leg.is_measured() { return }
  @tell_both(:linked(tool.party.leg.slowest(), tractor.leg.slowest()))
  @is_linked = true
}

// ## From a side

pub fn Link.receive(edit self, side: Side, command: Command, now: MonotonicTime) {
  proved require command.may_come_from(side) and @may_serve(side)

  claim @has_taken_command(old self, command, now)             // Rules 1, 6, 9 and 10
  claim @takes_no_reply_from_tool(old self, side)              // Rule 1
  claim @plays_no_stray_reply(old self)                        // Rule 1
  claim @loses_nothing_to_stray_reply(old self, command)       // Rule 1
  claim @has_noted_who_spoke(old self, side, command, now)     // Rule 3
  claim @has_noted_what_is_owed(old self, side, command, now)  // Rule 3
  claim @has_measured_by_pong(old self, side, command, now)    // Rule 4
  claim @starts_just_what_fits(old self, command, now)         // Rule 4
  claim @refuses_start_while_away(old self, command)           // Rule 4
  claim @ends_procedure_when_told(command)                     // Rule 4
  claim @keeps_procedure_running(old self, command)            // Rule 4
  claim @has_judged_again(old self, side, command, now)        // Rule 4
  claim @links_once_measured(old self, side, command)          // Rule 5
  claim @covers_again(side, command)                           // Rule 5
  claim @has_counted_here(old self, command, now)              // Rule 5
  claim @keeps_tractor_from_asking(old self, side)             // Rule 7
  claim @has_counted_line(old self, command)                   // Rule 8
  claim @is_back_at_third_pong(old self, side, command)        // Rule 8
  claim @has_marked_answer(old self, command)                  // Rule 10
  claim @takes_late_only_from_reply(old self, command)         // Rule 10
  claim @keeps_request_through_late(old self)                  // Rule 10

  if command is not :pong(_) {
    if edit @party(side) is some(party) { party.spoke_at = now }
    if edit @party(side.other()) is some(other) { other.is_uncovered = false }
  }

  match command {
    :here => {}
    :pong(number) => @measure(side, number, now)
    :start(steps) => @start_procedure(steps, now)
    :end => if edit @tool is some(tool) { tool.end_procedure() }
    :request(tag, bytes) => @ask(tag, bytes, expects_answer: true, now: now)
    :send(tag, bytes) => @ask(tag, bytes, expects_answer: false, now: now)
    :next(tag) => if edit @tool is some(tool) { tool.allow_next_block(tag) }
    :cancel(tag) => if edit @tool is some(tool) { tool.cancel(tag) }
    :reply(number, piece) => if edit @tool is some(tool) { tool.buffer_reply(number, piece, now) }
  }

  if side is :tractor and command is not :pong(_) and edit @tractor is some(tractor) {
    tractor.owes_since = none
    if @tool is some(tool) { count_owed_answer(edit tractor, tool, @presence, now) }
  }
}

fn Link.measure(edit self, side: Side, number: Int, now: MonotonicTime) {
  edit party = @party(side) else return
  if not party.leg.pong(number, now) { return }
  edit tool = @tool else return
  tractor = @tractor else return
  if @presence is :returning and tractor.leg.is_measured() {
    @presence = :present
    tool.party.tell(:back(tractor.leg.slowest()))
  }

  if @presence is :present { tool.review_procedure(tractor, now) }
  @link_if_measured()
}

fn Link.start_procedure(edit self, steps: [Step], now: MonotonicTime) {
  edit tool = @tool else return
  if @presence is not :present {
    tool.end_procedure()
    tool.party.tell(:not_started(:away))
  } else if @is_linked and @tractor is some(tractor) {
    tool.start_procedure(steps, tractor, now)
  } else {
    tool.party.tell(:not_started(:unlinked))
  }
}

fn Link.ask(edit self, tag: Int, request: Bytes, expects_answer: Bool, now: MonotonicTime) {
  is_tractor_here = @cover(:tool).holds(now)
  edit tool = @tool else return
  if request == tool.party.description.vocabulary.tool_here {
    if tool.expectations.answer_here and is_tractor_here { tool.heres_due += 1 }
    return
  }

  edit tractor = @tractor else return tool.party.tell(:refused(tag, :no_procedure))
  @last_number += 1
  tool.ask(
    tag,
    @last_number,
    request,
    expects_answer,
    tool.party.description.silence_with(tractor.description),
    now,
  )

  count_owed_answer(edit tractor, tool, @presence, now)
}

// ## Covering for a side

// Starts the count of the tractor's silence if it owes an answer, and isn't being counted already.
// It does once a request has been sent to it or is held for it, but never for a `send`. This takes
// the link's fields, since the link's claims don't hold until it has run.
fn count_owed_answer(edit tractor: Party, tool: Tool, presence: Presence, now: MonotonicTime) {
  :awaiting(pending) = tool.exchange else return
  is_owed = pending.expects_answer and (pending.is_forwarded or presence is :held(_))
  if is_owed and tractor.owes_since is none { tractor.owes_since = now }
}

// A side needs a word from the other if it takes "still here", or if it's owed an answer.
fn Link.cover(self, side: Side) -> Cover {
  party = @party(side) else return :unneeded
  other = @party(side.other()) else return :unneeded
  if not @is_linked { return :unneeded }
  if party.is_uncovered { return :withdrawn }
  takes_heres = party.description.idle is not none
    or (side is :tool and @tool?.expectations.answer_here == true)
  quiet_since = if takes_heres { other.spoke_at } else { other.owes_since else return :unneeded }
  :until(quiet_since + party.description.silence_with(other.description))
}

fn Link.uncover_if_silent(edit self, side: Side, now: MonotonicTime) {
  if now < (@cover(side).announcement_time() else return) { return }
  if edit @party(side) is some(party) { party.is_uncovered = true }
  if side is :tool and edit @tool is some(tool) { tool.heres_due = 0 }
  @tell_both(:silent(side.other()))
}

fn Link.cover_wake_time(self, side: Side) -> MonotonicTime? {
  limit = try @cover(side).announcement_time()
  min(limit, (try @party(side)).keep_alive_time() else limit)
}

// ## To a side

pub fn Link.take_notices(edit self, side: Side, now: MonotonicTime) -> List<Notice> {
  proved require @may_serve(side)

  claim @has_kept_each_limit(old self, side, now)              // Rules 3 and 8
  claim @has_handed_over_notices(old self, side, result, now)  // Rule 3
  claim @has_told_other_side(old self, side, now)              // Rule 3
  claim @keeps_leg(old self, side.other())                     // Rule 4
  claim @has_timed_ping(old self, side, result, now)           // Rule 4
  claim @has_finished_crossing_on_time(old self, now)          // Rules 9 and 11

  // However late this is, a limit only counts if it ran out before the tractor left.
  at = if @presence is :held(until) { min(now, until) } else { now }
  if edit @tool is some(tool) {
    tool.finish_send_if_crossed(at)
    tool.give_up_if_silent(at)
  }

  @uncover_if_silent(side, at)

  // A tractor that's held has no connection to do this for it.
  if @presence is :held(_) { @uncover_if_silent(:tractor, at) }
  if @is_hold_over(now) { @leave(:tractor) }
  edit party = @party(side) else return []
  party.take_notices(now)
}

// Returns the next diagnostic message that's due to `side`.
pub fn Link.next_message(edit self, side: Side, now: MonotonicTime) -> Message? {
  proved require @may_serve(side)

  claim @keeps_request_open(old self, result)                       // Rule 1
  claim (old self).plays_at_tools_pace(side, result, now)           // Rules 1 and 6
  claim @has_counted_frame(old self, result, now)                   // Rules 1 and 6
  claim (old self).says_only_agreed_here(side, result, now)         // Rules 2 and 3
  claim (old self).says_only_agreed_wait(side, result, now)         // Rules 2 and 3
  claim (old self).speaks_for_no_silent_side(side, result, now)     // Rule 3
  claim @has_counted_sent_request(old self, result, now)            // Rule 3
  claim (old self).forwards_at_once(side, result)                   // Rule 4
  claim (old self).lets_request_cross(result, now)                  // Rule 5
  claim @answers_here_first(old self, side, result, now)            // Rule 5
  claim @has_restarted_request_timer(old self, result, now)         // Rule 5
  claim @has_restarted_idle_timer(old self, side, result, now)      // Rule 5
  claim @says_here_in_time(side, result, now)                       // Rule 5
  claim @says_wait_in_time(side, result, now)                       // Rule 5
  claim @plays_when_ready(old self, side, result, now)              // Rule 6
  claim @forwards_only_unsent_request(old self, side, result, now)  // Rules 8 and 9
  claim @keeps_request_unsent(old self, result)                     // Rule 8
  claim @keeps_sends_otherwise(old self, result)                    // Rule 9
  claim @lets_send_cross(old self, result, now)                     // Rule 11

  cover = @cover(side)
  message = try match side {
    :tool => (try @tool).next_message(cover, now)
    :tractor => @next_for_tractor(cover, now)
  }

  if edit @party(side) is some(party) { party.messaged_at = now }
  message
}

// A request stands in for the tractor's keep-alive, unless it takes too long to cross.
fn Link.next_for_tractor(edit self, cover: Cover, now: MonotonicTime) -> Message? {
  edit tool = try @tool
  edit tractor = try @tractor
  needs_keep_alive = if tool.unsent_request() is some(pending) {
    tractor.needs_keep_alive_before(pending.request.size, pending.asked_at)
  } else {
    tractor.needs_keep_alive(now)
  }

  if needs_keep_alive and cover.holds(now) {
    return :here(tractor.description.vocabulary.tool_here)
  }

  request = try tool.forward_request(tractor.description, now)
  count_owed_answer(edit tractor, tool, @presence, now)
  request
}

// When there's next something to do for `side`, unless a command changes that.
pub fn Link.wake_time(self, side: Side) -> MonotonicTime {
  claim @wakes_to_announce_silence(side, result)  // Rule 3
  claim @wakes_to_fail_request(side, result)      // Rule 3
  claim @wakes_for_notices(side, result)          // Rule 3
  claim @wakes_for_held_tractor(side, result)     // Rules 3 and 8
  claim @wakes_to_forward(side, result)           // Rule 4
  claim @wakes_to_ping(side, result)              // Rule 4
  claim @wakes_to_say_wait(side, result)          // Rule 5
  claim @wakes_to_keep_alive(side, result)        // Rule 5
  claim @wakes_to_answer_here(side, result)       // Rule 5
  claim @wakes_to_play(side, result)              // Rule 6
  claim @wakes_to_say_sent(side, result)          // Rule 9

  party = @party(side) else return MonotonicTime.distant_future()
  tool = @tool else return party.notice_time()
  exchange_time = match side {
    :tool => tool.answer_time()
    :tractor if tool.unsent_request() is not none => MonotonicTime.distant_past()
    :tractor => MonotonicTime.distant_future()
  }

  cover_time = @cover_wake_time(side) else MonotonicTime.distant_future()
  hold_time = if @presence is :held(until) {
    min(until, @cover(:tractor).announcement_time() else until)
  } else {
    MonotonicTime.distant_future()
  }

  min(min(party.notice_time(), exchange_time), min(cover_time, hold_time))
}
