// The latest messages that went out expecting no answer. The tractor may still object to them.
import ./description { Vocabulary }
import ./fields { Bytes }
import ./pending { Pending }
import ./protocol { Notice, Piece }

const max_remembered = 8

// One that has been answered keeps its place, or an older one would be remembered for too long.
pub data Sent { tag: Int, number: Int, request: Bytes, is_answered: Bool = false }

// One whose bytes may still be on the tractor's leg, where the next step would wait behind them.
pub data Crossing { tag: Int, number: Int, until: MonotonicTime }

pub type Sends { pub readonly latest: List<Sent> = [] }  // oldest first
  claim @latest.size <= max_remembered

pub fn Sends.new() -> Sends { Sends {} }

pub fn Sends.remember(edit self, send: Pending) {
  if @latest.size == max_remembered { @latest.remove(0) }
  @latest.push(Sent { tag: send.tag, number: send.number, request: send.request })
}

// Returns the `late` for a piece that's the first answer to one of them, and is whole on its line.
pub fn Sends.take_answer(edit self, number: Int, piece: Piece, words: Vocabulary) -> Notice? {
  :first(size, bytes) = piece else return none
  edit sent = try @latest.first_where(each => each.number == number)
  if sent.is_answered or size != bytes.size { return none }
  if words.is_no_answer(bytes, sent.request) { return none }
  sent.is_answered = true
  :late(sent.tag, bytes)
}
