// The terms that a link's claims about requests and replies are stated in.
part of link

spec fn Link.forwards_nothing(self, before: Link) -> Bool {
  if @pending() is some(pending) and pending.is_forwarded { before.pending()?.is_forwarded == true }
}

// ## What a command does to the open request

// ## Answering the tool's "still here"

// ## Playing a reply
