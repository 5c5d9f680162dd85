// A comparison has three answers, so a search needs only one at each node.

// How the first of two keys compares with the second.
pub type Order = less | equal | greater

// `Key` rules out floats, and all that holds one. A NaN isn't below, above or equal to anything, so
// it would come out as :greater both ways round.
pub fn natural<K: Ordered + Key>(a: K, b: K) -> Order {
  if a == b { :equal } else if a < b { :less } else { :greater }
}
