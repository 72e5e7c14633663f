// The terms that a link's claims about a tractor that's away are stated in.
part of link

// ## Going away

// ## Carrying on
