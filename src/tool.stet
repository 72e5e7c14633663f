// The tool's side of a link: its procedure, the one request that it may have open, and its latest
// sends.
import ./cover { Cover }
import ./description { Description, Expectations }
import ./fields { Bytes }
import ./party { Party }
import ./pending { Pending }
import ./playback { Playback }
import ./procedure { Conditions, Step }
import ./protocol { Failure, Message, Notice, Piece }
import ./sends { Crossing, Sends }

pub type Exchange = idle | awaiting(Pending) | playing(Playback) | crossing(Crossing)

pub type Tool {
  pub party: Party,
  pub readonly expectations: Expectations,
  pub readonly procedure: List<Step>? = none,  // the one that's running
  pub readonly is_slow: Bool = false,          // The tool has been warned that it no longer fits.
  pub readonly exchange: Exchange = :idle,
  pub readonly sends: Sends = Sends.new(),
  pub heres_due: Size = 0,  // how many of its "still here" are about to be answered
}
  claim if @exchange is :playing(playback) {
    playback.pace == @expectations.pace and playback.sent < playback.reply.size
  }

  claim every method except [start_procedure, review_procedure] { @is_slow == old @is_slow }

pub fn Tool.new(take party: Party, expectations: Expectations) -> Tool {
  Tool { party, expectations }
}

// ## Procedures

pub fn Tool.conditions(self, tractor: Party, now: MonotonicTime) -> Conditions {
  claim result.tool == @party.description and result.tool_delay == @party.leg.delay(now)
  claim result.tractor == tractor.description and result.tractor_delay == tractor.leg.delay(now)
  claim result.expectations == @expectations

  Conditions {
    tool: @party.description,
    expectations: @expectations,
    tool_delay: @party.leg.delay(now),
    tractor: tractor.description,
    tractor_delay: tractor.leg.delay(now),
  }
}

// The last procedure ends even if this one is refused, or this one's requests would pass as its.
pub fn Tool.start_procedure(edit self, steps: [Step], tractor: Party, now: MonotonicTime) {
  claim (@procedure is not none) == (old self).conditions(tractor, now).allow(steps)

  // The tool is told the verdict, and a warning about the last procedure doesn't carry over.
  claim if @procedure is some(running) {
    running == steps and not @is_slow and @party.notices == old @party.notices + [:started]
  } else {
    @has_listed_limits(old self, :not_started(:slow))
  }

  // The harm: a step that some recent pair of round trips would have made late, or would have left
  // too little time for its bytes.
  claim if @procedure is not none {
    every step in steps {
      every near in @party.leg.samples {
        every far in tractor.leg.samples {
          if step.deadline is some(deadline) and near >= 0s and far >= 0s {
            near + far + step.work <= deadline
              and step.crosses_within(deadline - (near + far + step.work), tractor.description)
          }
        }
      }
    }
  }

  // The harm: a request that takes longer to cross than the tractor can go without a message, or
  // than it may be silent.
  claim if @procedure is not none {
    every step in steps {
      far = tractor.description
      far.carries(step.request_size, min(far.silence, @party.description.silence))
        and if far.idle is some(idle) { far.carries(step.request_size, idle) }
    }
  }

  @procedure = none
  shortfalls = @conditions(tractor, now).shortfalls(steps)
  for shortfall in shortfalls { @party.tell(:too_slow(shortfall)) }
  if not shortfalls.is_empty() { return @party.tell(:not_started(:slow)) }
  @procedure = copy steps
  @is_slow = false
  @party.tell(:started)
}

// Tells the tool when the running procedure stops fitting the link, and when it fits again. It
// isn't cut off, since its next request may be the one that makes the machine safe.
pub fn Tool.review_procedure(edit self, tractor: Party, now: MonotonicTime) {
  claim if @procedure is some(steps) { @is_slow == not @conditions(tractor, now).allow(steps) }
  claim if @is_slow == old @is_slow {
    @party.notices == old @party.notices
  } else if @is_slow {
    @has_listed_limits(old self, :slow)
  } else {
    @party.notices == old @party.notices + [:recovered]
  }

  shortfalls = @conditions(tractor, now).shortfalls(@procedure else return)
  is_slow = not shortfalls.is_empty()
  if is_slow == @is_slow { return }
  @is_slow = is_slow
  for shortfall in shortfalls { @party.tell(:too_slow(shortfall)) }
  @party.tell(if is_slow { :slow } else { :recovered })
}

// The tool has been told of at least one limit that would be missed, and then `verdict`.
spec fn Tool.has_listed_limits(self, before: Tool, verdict: Notice) -> Bool {
  told = @party.told_since(before.party)
  before.party.notices.is_prefix_of(@party.notices)
    and told.size >= 2
    and told.last() == verdict
    and every i in 0..told.size - 1 { told[i] is :too_slow(_) }
}

pub fn Tool.end_procedure(edit self) { @procedure = none }

// A reply that has arrived whole is still delivered. The procedure ends, since the next tractor
// comes over a leg that it wasn't judged for.
pub fn Tool.lose_tractor(edit self) {
  @procedure = none
  @heres_due = 0
  @sends = Sends.new()
  @fail_request(:unlinked)
}

// ## Requests

pub fn Tool.ask(
  edit self,
  tag: Int,
  number: Int,
  request: Bytes,
  expects_answer: Bool,
  silence: Duration,
  now: MonotonicTime,
) {
  if @procedure is none { return @party.tell(:refused(tag, :no_procedure)) }
  if @exchange is not :idle { return @party.tell(:refused(tag, :busy)) }
  @exchange = :awaiting(Pending.new(tag, number, request, expects_answer, silence, now))
}

pub fn Tool.cancel(edit self, tag: Int) {
  open_tag = match @exchange {
    :idle | :crossing(_) => return
    :awaiting(pending) => pending.tag
    :playing(playback) => playback.tag
  }

  if tag != open_tag { return }
  @exchange = :idle
  @party.tell(:failed(tag, :canceled))
}

fn Tool.fail_request(edit self, failure: Failure) {
  :awaiting(pending) = @exchange else return
  @party.tell(:failed(pending.tag, failure))
  @exchange = :idle
}

pub fn Tool.give_up_if_silent(edit self, now: MonotonicTime) {
  if @exchange is :awaiting(pending) and now >= pending.give_up_time() { @fail_request(:silent) }
}

pub fn Tool.unsent_request(self) -> read Pending? {
  if @exchange is :awaiting(pending) and pending.needs_forwarding() { pending } else { none }
}

// A `send` stops being pending as it goes out, so that it can't fail, and no redial can have it
// sent again. Without a rate, its bytes are taken to cross at once.
pub fn Tool.forward_request(edit self, tractor: Description, now: MonotonicTime) -> Message? {
  :awaiting(pending) = edit @exchange else return none
  if not pending.needs_forwarding() { return none }
  message = Message.request(pending.number, pending.request)
  if pending.expects_answer {
    pending.mark_forwarded()
    return message
  }

  @sends.remember(pending)
  if tractor.rate is none {
    @party.tell(:sent(pending.tag))
    @exchange = :idle
  } else {
    until = now + tractor.crossing_time(pending.request.size)
    @exchange = :crossing(Crossing { tag: pending.tag, number: pending.number, until })
  }

  message
}

pub fn Tool.finish_send(edit self) {
  :crossing(crossing) = @exchange else return
  @party.tell(:sent(crossing.tag))
  @exchange = :idle
}

pub fn Tool.finish_send_if_crossed(edit self, now: MonotonicTime) {
  if @exchange is :crossing(crossing) and now >= crossing.until { @finish_send() }
}

// Returns what a tractor that has redialed is told of where to carry on.
pub fn Tool.resume_request(edit self, got: Int) -> Notice {
  if edit @exchange is :awaiting(pending) {
    pending.check_arrival(got)
    return :resumed_request(pending.number, pending.line_count)
  }

  :resumed
}

// ## Replies

// Drops a piece that answers neither the open request nor a `send`, such as one that was canceled.
pub fn Tool.buffer_reply(edit self, number: Int, piece: Piece, now: MonotonicTime) {
  if edit @exchange is :awaiting(pending) and pending.is_answered_by(number) {
    match pending.add(piece, @party.description.vocabulary, now) {
      :incomplete | :no_result => {}
      :complete =>
        @exchange = :playing(Playback.new(pending.tag, pending.received, @expectations.pace))
      :garbled => @fail_request(:garbled)
    }
  } else if @sends.take_answer(number, piece, @party.description.vocabulary) is some(late) {
    if @exchange is :crossing(crossing) and crossing.number == number { @finish_send() }
    @party.tell(late)
  }
}

pub fn Tool.allow_next_block(edit self, tag: Int) {
  if edit @exchange is :playing(playback) and playback.tag == tag { playback.allow_next_block() }
}

// Any answer stands in for the tool's keep-alive.
pub fn Tool.next_message(edit self, cover: Cover, now: MonotonicTime) -> Message? {
  if @next_answer(cover.is_over(now), now) is some(answer) { return answer }
  if not @party.needs_keep_alive(now) or not cover.holds(now) { return none }
  :here(@party.description.vocabulary.tractor_here)
}

// Returns what's due to the tool about its requests. A "still here" is answered first, or it would
// wait behind all of a long reply.
fn Tool.next_answer(edit self, is_tractor_silent: Bool, now: MonotonicTime) -> Message? {
  if @heres_due > 0 and not is_tractor_silent {
    @heres_due -= 1
    return :here(@party.description.vocabulary.tractor_here)
  }

  match edit @exchange {
    :idle | :crossing(_) => none
    :awaiting(_) if is_tractor_silent => none
    :awaiting(pending) => {
      if not pending.cover_time(@expectations, @party.leg.slowest())
          <= now
          < pending.give_up_time() {
        return none
      }

      pending.mark_covered(now)
      :wait(pending.tag, @party.description.vocabulary.wait_for(pending.request))
    }
    :playing(playback) => {
      message = Message.reply(playback.tag, try playback.next_frame(now))
      if playback.is_done() { @exchange = :idle }
      message
    }
  }
}

// When the tool is next due something about its requests.
pub fn Tool.answer_time(self) -> MonotonicTime {
  if @heres_due > 0 { return MonotonicTime.distant_past() }
  match @exchange {
    :idle => MonotonicTime.distant_future()
    :awaiting(pending) if @party.is_uncovered => pending.give_up_time()
    :awaiting(pending) =>
      min(pending.cover_time(@expectations, @party.leg.slowest()), pending.give_up_time())
    :playing(playback) => playback.frame_time() else MonotonicTime.distant_future()
    :crossing(crossing) => crossing.until
  }
}
