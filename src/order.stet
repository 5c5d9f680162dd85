// A comparison has three answers, so a search needs only one at each node.

// How the first of two keys compares with the second.
pub type Order = less | equal | greater

pub fn natural<K: Ordered>(a: K, b: K) -> Order {
  if a == b { :equal } else if a < b { :less } else { :greater }
}
