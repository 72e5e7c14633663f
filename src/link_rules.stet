// The terms that a link's claims are stated in. They read its fields, and not the code's own rules.
part of link

spec fn Link.spoke_at(self, side: Side) -> MonotonicTime? {
  if side is :tool { @tool?.end.spoke_at } else { @tractor?.spoke_at }
}

// Both sides call these bytes "still here", and the side that they speak for has really spoken
// within both sides' limits.
spec fn Link.may_say_here(self, to: Side, bytes: [u8], now: MonotonicTime) -> Bool {
  tool = @tool else return false
  tractor = @tractor else return false
  spoke_at = if to is :tool { tractor.spoke_at } else { tool.end.spoke_at }
  every description in [tool.end.description, tractor.description] {
    words = description.vocabulary
    bytes == (if to is :tool { words.tractor_here } else { words.tool_here })
      and now < spoke_at + description.silence
  }
}

// Both sides call these bytes "please wait" for the open request, which was asked or has made
// progress within both sides' limits.
spec fn Link.may_say_wait(self, tag: Int, bytes: [u8], now: MonotonicTime) -> Bool {
  tool = @tool else return false
  tractor = @tractor else return false
  :awaiting(pending) = tool.exchange else return false
  tag == pending.tag and every description in [tool.end.description, tractor.description] {
    bytes == description.vocabulary.wait_for(pending.request)
      and now < pending.progress_at + description.silence
  }
}
