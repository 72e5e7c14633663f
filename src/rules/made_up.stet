// Rule 2, made-up messages: the relay only makes up what both sides called "still here" or "please
// wait".
//
// `Vocabulary.wait_for`, `Message.line` and `Notice.line` have claims for it too.
part of link

// ## When a message is handed over

spec fn Link.says_only_agreed_here(
  self,
  side: Side,
  message: Message?,
  now: MonotonicTime,
) -> Bool {
  if message is some(:here(bytes)) { @may_say_here(side, bytes, now) }
}

spec fn Link.says_only_agreed_wait(
  self,
  side: Side,
  message: Message?,
  now: MonotonicTime,
) -> Bool {
  if message is some(:wait(tag, bytes)) { side is :tool and @may_say_wait(tag, bytes, now) }
}

// ## Terms

// Both sides call these bytes "still here", and the side that they speak for has really spoken
// within both sides' limits.
spec fn Link.may_say_here(self, to: Side, bytes: [u8], now: MonotonicTime) -> Bool {
  tool = @tool else return false
  tractor = @tractor else return false
  spoke_at = if to is :tool { tractor.spoke_at } else { tool.party.spoke_at }
  every description in [tool.party.description, tractor.description] {
    words = description.vocabulary
    bytes == (if to is :tool { words.tractor_here } else { words.tool_here })
      and now < spoke_at + description.silence
  }
}

// Both sides call these bytes "please wait" for the open request, which was asked or has made
// progress within both sides' limits.
spec fn Link.may_say_wait(self, tag: Int, bytes: [u8], now: MonotonicTime) -> Bool {
  tool = @tool else return false
  tractor = @tractor else return false
  :awaiting(pending) = tool.exchange else return false
  pending.expects_answer
    and tag == pending.tag
    and every description in [tool.party.description, tractor.description] {
      bytes == description.vocabulary.wait_for(pending.request)
        and now < pending.progress_at + description.silence
    }
}
