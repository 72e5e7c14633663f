// A whole reply on its way to the tool, at the tool's pace. Starting only once it's whole means
// that a stall on the tractor's leg can't break it off halfway.
import ./description { Pace }
import ./fields { Reply }
import ./protocol { Piece }

pub type Playback {
  pub readonly tag: Int,
  pub readonly reply: Reply,
  pub readonly pace: Pace,
  pub readonly sent: Size = 0,
  pub readonly sent_at: MonotonicTime? = none,  // the latest frame
  pub readonly frames_in_block: Size = 0,       // since the tool last said `next`
} where frames_in_block <= sent <= reply.size

pub fn Playback.new(tag: Int, take reply: Reply, pace: Pace) -> Playback {
  Playback { tag, reply, pace }
}

pub fn Playback.is_done(self) -> Bool { @sent == @reply.size }

fn Playback.is_paused(self) -> Bool { @pace.block is some(block) and @frames_in_block >= block }

// A `next` that comes before the block has ended isn't saved up.
pub fn Playback.allow_next_block(edit self) {
  if @is_paused() { @frames_in_block = 0 }
}

// When the next frame may go, or none if that's up to the tool.
pub fn Playback.frame_time(self) -> MonotonicTime? {
  if @is_paused() or @is_done() { return none }
  if @sent_at is some(sent_at) { sent_at + @pace.gap } else { MonotonicTime.distant_past() }
}

pub fn Playback.next_frame(edit self, now: MonotonicTime) -> Piece? {
  if now < try @frame_time() { return none }
  start = @sent
  @sent = min(start + @pace.frame, @reply.size)
  @sent_at = now
  @frames_in_block += 1
  if start == 0 { :first(@reply.size, @reply[..@sent]) } else { :next(@reply[start..@sent]) }
}
