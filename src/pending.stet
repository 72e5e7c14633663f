// A request that the tractor hasn't finished answering.
import ./fields { Bytes }
import ./protocol { Piece }

pub type Pending {
  pub readonly tag: Int,     // the tool's name for it, which the tool may reuse
  pub readonly number: Int,  // the relay's name for it, which is all that the tractor sees
  pub readonly request: Bytes,
  pub readonly is_forwarded: Bool = false,
  pub readonly reply_size: Int? = none,  // as the tractor announced it
  pub readonly received: List<u8> = [],
}

pub fn Pending.new(tag: Int, number: Int, request: Bytes) -> Pending {
  Pending { tag, number, request }
}

pub fn Pending.mark_forwarded(edit self) { @is_forwarded = true }

pub fn Pending.is_answered_by(self, number: Int) -> Bool { @is_forwarded and number == @number }

pub type Progress = incomplete | complete | garbled

// Buffers a piece of the reply. It's garbled if it's out of order or runs past the announced size.
pub fn Pending.add(edit self, piece: Piece) -> Progress {
  claim if result is not :garbled { @received == old @received + piece.bytes() }
  claim if result is :complete { @reply_size == @received.size }

  size = match piece {
    :first(announced, _) if @reply_size is none => announced
    :first(_, _) => return :garbled
    :next(_) => @reply_size else return :garbled
  }

  if @received.size + piece.bytes().size > size { return :garbled }
  @reply_size = size
  @received.extend(piece.bytes())
  if @received.size == size { :complete } else { :incomplete }
}
