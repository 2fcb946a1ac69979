// Packs prompts in several languages into one read-only block, in which a string that ends another
// takes no room of its own.

pub module
