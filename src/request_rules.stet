// The terms that a link's claims about requests and replies are stated in.
part of link

// ## What a command does to the open request

// ## Answering the tool's "still here"

// ## Playing a reply
