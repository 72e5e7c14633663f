// The terms that the claims of most rules share. Much in this folder looks like a copy of the code
// that it checks. Keep the two apart, or one slip would change both.
part of link

spec fn Link.pending(self) -> Pending? {
  if @tool is some(tool) and tool.exchange is :awaiting(pending) { pending } else { none }
}

spec fn Link.playback(self) -> Playback? {
  if @tool is some(tool) and tool.exchange is :playing(playback) { playback } else { none }
}

spec fn Link.open_tag(self) -> Int? { @pending()?.tag else @playback()?.tag }

spec fn Link.has_unsent_request(self) -> Bool {
  @pending() is some(pending) and (not pending.is_forwarded or pending.is_lost)
}

spec fn Link.told_tool(self, before: Link) -> [Notice] {
  tool = @tool else return []
  earlier = before.tool else return []
  tool.party.told_since(earlier.party)
}

spec fn Link.keeps_exchange(self, before: Link) -> Bool { @tool?.exchange == before.tool?.exchange }

spec fn Link.has_ignored_command(self, before: Link) -> Bool {
  @keeps_exchange(before) and @told_tool(before).is_empty()
}

pub spec fn Link.held_until(self) -> MonotonicTime? {
  if @presence is :held(until) { until } else { none }
}

// Only a side that has a connection speaks, or is sent anything.
pub spec fn Link.may_serve(self, side: Side) -> Bool { side is :tool or @held_until() is none }
