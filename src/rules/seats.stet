// Rule 7, seats: only the holder of a side's token acts as that side.
//
// The claims that tie a connection to its token and its seat are in main.stet, talk.stet and
// hub.stet. `Command.parse` has one too.
part of link

// ## When a side dials in

// The seat goes to a connection with a new number and to no other, and the other side is left
// alone.
spec fn Link.has_seated_only_newcomer(self, before: Link, hello: Hello, refusal: Goodbye?) -> Bool {
  if refusal is none {
    @connection_count > before.connection_count
      and @keeps_side(before, hello.side().other())
      and every number: Int {
        @is_seated(hello.side(), number) == (number == @connection_count)
      }
  }
}

// ## When a side gives a command

// The harm: a tractor that acts as the tool.
spec fn Link.keeps_tractor_from_asking(self, before: Link, side: Side) -> Bool {
  if side is :tractor {
    @tool?.procedure == before.tool?.procedure
      and @last_number == before.last_number
      and (before.playback() is none or @playback() == before.playback())
  }
}

// ## Terms

// A side is only turned away if another's connection has its seat, or if the other side has
// different words.
spec fn Link.reason_to_refuse(self, hello: Hello) -> Goodbye? {
  (is_taken, other, words) = match hello {
    :tool(description, _) => (@tool is not none, @tractor, description.vocabulary)
    :tractor(description, _) => (
      @tractor is not none and @held_until() is none and not @is_redial(hello),
      @tool?.party,
      description.vocabulary,
    )
  }

  if is_taken { return :taken }
  if other is some(party) and party.description.vocabulary != words { :disagree } else { none }
}

// The seat has a new side, as it described itself. The other seat is as it was, unless a tractor
// that it was linked to has had to leave.
spec fn Link.has_seated(self, before: Link, hello: Hello, now: MonotonicTime) -> Bool {
  not @is_linked and @is_fresh(hello.side()) and match hello {
    :tool(description, expectations) => before.tool is none
      and identical(@tractor, before.tractor)
      and @tool is some(tool)
      and tool.party.description == description
      and tool.party.spoke_at == now
      and tool.expectations == expectations
    :tractor(description, _) => (identical(@tool, before.tool) or before.is_linked)
      and @has_told_of_leaving(before, :tractor)
      and @tractor is some(tractor)
      and tractor.description == description
      and tractor.spoke_at == now
      and tractor.owes_since is none
  }
}

// Nothing is known of the leg of a side that has just dialed in, and it's due a message at once.
spec fn Link.is_fresh(self, side: Side) -> Bool {
  @party(side) is some(party)
    and party.leg.samples.is_empty()
    and not party.leg.awaits_pong
    and party.messaged_at == MonotonicTime.distant_past()
}

// A tractor that's held leaves with the tool.
spec fn Link.has_unseated(self, before: Link, side: Side) -> Bool {
  @party(side) is none
    and not @is_linked
    and if side is :tool and before.held_until() is not none {
      @tractor is none
    } else {
      @has_told_of_leaving(before, side)
    }
}

// The other side keeps its seat, is told, and will be covered for again once it's linked.
spec fn Link.has_told_of_leaving(self, before: Link, side: Side) -> Bool {
  earlier = before.party(side.other()) else return true
  other = @party(side.other()) else return false
  other.told_since(earlier).has(:unlinked) == before.is_linked
    and not other.is_uncovered
    and (if side is :tractor and before.crossing() is some(crossing) {
      @told_tool(before) == [:sent(crossing.tag), :unlinked]
    })
    and if side is :tractor and before.pending() is some(pending) {
      @told_tool(before) == [:unlinked, :failed(pending.tag, :unlinked)]
    }
}

spec fn Link.keeps_seats(self, before: Link) -> Bool {
  (@is_linked or not before.is_linked) and every side: Side {
    if before.party(side) is not none { @party(side) is not none }
  }
}

// The side's connection, its timers and its leg are as they were, and it has lost no notice.
spec fn Link.keeps_side(self, before: Link, side: Side) -> Bool {
  @party(side)?.connection == before.party(side)?.connection
    and @party(side)?.description == before.party(side)?.description
    and (side is :tractor or @tool?.expectations == before.tool?.expectations)
    and @spoke_at(side) == before.spoke_at(side)
    and @keeps_idle_timer(before, side)
    and @keeps_leg(before, side)
    and @keeps_notices(before, side)
}
