// A whole reply on its way to the tool. Starting only once it's whole means that a stall on the
// tractor's leg can't break it off halfway.
import ./fields { max_message_size }
import ./protocol { Piece, Reply }

pub type Playback { pub readonly tag: Int, pub readonly reply: Reply, pub readonly sent: Size = 0 }
  where sent <= reply.size

pub fn Playback.new(tag: Int, take reply: Reply) -> Playback { Playback { tag, reply } }

pub fn Playback.is_done(self) -> Bool { @sent == @reply.size }

pub fn Playback.next_frame(edit self) -> Piece? {
  if @is_done() { return none }
  start = @sent
  @sent = min(start + max_message_size, @reply.size)
  if start == 0 { :first(@reply.size, @reply[..@sent]) } else { :next(@reply[start..@sent]) }
}
