// The terms that a link's claims are stated in. They read its fields, and not the code's own rules.
part of link

// ## Coming and going

// ## Timers

// ## Silence
