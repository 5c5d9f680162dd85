// The user's choices, and the rules that follow from them.

// How a tree is chosen. Only an exact tree is sure to be the cheapest.
pub type Method = exact | approximate

pub data Options {
  // The most keys that get an exact build. That takes 8n² bytes for n keys, so 32 MB by default.
  exact_limit: Size = 2000,
}

pub fn Options.method_for(self, key_count: Size) -> Method {
  if key_count <= @exact_limit { :exact } else { :approximate }
}
