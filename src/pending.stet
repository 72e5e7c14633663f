// A request that the tractor hasn't finished answering, or a `send` that hasn't gone out.
import ./description { Expectations, Vocabulary }
import ./fields { Bytes, ReplySize }
import ./protocol { Piece }
import ./timing { cover_interval }

pub type Pending {
  pub readonly tag: Int,     // the tool's name for it, which the tool may reuse
  pub readonly number: Int,  // the relay's name for it, which is all that the tractor sees
  pub readonly request: Bytes,
  pub readonly expects_answer: Bool,           // It's false for a `send`.
  pub readonly is_forwarded: Bool = false,     // It has been sent at least once.
  pub readonly is_lost: Bool = false,          // A redial has shown that it didn't arrive.
  pub readonly line_count: Int = 0,            // the tractor's `reply` and `part` lines for it
  pub readonly reply_size: ReplySize? = none,  // as the tractor announced it
  pub readonly received: List<u8> = [],
  pub readonly silence: Duration,

  // When it was asked, or when the tractor last said something about it. Other signs of life don't
  // count, or a tractor that has lost the request would keep the tool waiting forever.
  pub readonly progress_at: MonotonicTime,
  pub readonly asked_at: MonotonicTime,
  pub readonly covered_at: MonotonicTime? = none,  // the relay's latest "please wait"
}
  // The harm: a request that goes out again although the tractor has answered it.
  claim @line_count >= 0 and if @is_lost { @is_forwarded and @line_count == 0 }
  claim if @is_forwarded { @expects_answer }

pub fn Pending.new(
  tag: Int,
  number: Int,
  request: Bytes,
  expects_answer: Bool,
  silence: Duration,
  now: MonotonicTime,
) -> Pending {
  Pending { tag, number, request, expects_answer, silence, progress_at: now, asked_at: now }
}

pub fn Pending.needs_forwarding(self) -> Bool { not @is_forwarded or @is_lost }

pub fn Pending.mark_forwarded(edit self) {
  proved require @expects_answer

  @is_forwarded = true
  @is_lost = false
}

// Takes a redial's word for the last request that arrived, unless the tractor has answered this
// one.
pub fn Pending.check_arrival(edit self, got: Int) {
  @is_lost = @is_forwarded and got != @number and @line_count == 0
}

pub fn Pending.is_answered_by(self, number: Int) -> Bool { @is_forwarded and number == @number }

pub fn Pending.give_up_time(self) -> MonotonicTime { @progress_at + @silence }

// When the tool next has to be told to wait.
pub fn Pending.cover_time(self, tool: Expectations, delay: Duration) -> MonotonicTime {
  if not @expects_answer { return MonotonicTime.distant_future() }
  covered_at = @covered_at else return @asked_at + cover_interval(tool.answer, delay)
  covered_at + cover_interval(tool.patience, delay)
}

pub fn Pending.mark_covered(edit self, now: MonotonicTime) { @covered_at = now }

pub type Progress = incomplete | complete | no_result | garbled

// Buffers a piece of the reply. It's garbled if it's out of order or runs past the announced size.
// Only a whole message can be "please wait" or "still here", since a piece of a reading may have
// the same bytes.
pub fn Pending.add(edit self, piece: Piece, words: Vocabulary, now: MonotonicTime) -> Progress {
  claim if result is :incomplete | :complete { @received == old @received + piece.bytes() }
  claim if result is :complete {
    @reply_size == @received.size and @received != words.wait_for(@request)
  }

  @line_count += 1
  @is_lost = false
  size = match piece {
    // On one line, it can't be mixed up with the pieces around it, and says nothing of the request.
    :first(announced, bytes) if announced == bytes.size and words.is_stray_reply(bytes, @request) =>
      return :no_result
    :first(announced, _) if @reply_size is none => announced
    :first(_, _) => return :garbled
    :next(_) => @reply_size else return :garbled
  }

  if @received.size + piece.bytes().size > size { return :garbled }
  @progress_at = now
  @reply_size = size
  @received.extend(piece.bytes())
  if @received.size < size { return :incomplete }
  if not words.is_no_answer(@received, @request) { return :complete }
  @reply_size = none
  @received.clear()
  :no_result
}
