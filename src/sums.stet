// A lemma for comparing totals that are added up over different lists.

pub spec fn has_distinct_keys<T: Exact, K: Exact>(items: [T], key: fn(T) -> K) -> Bool {
  every j in 0..items.size {
    every i in 0..j { not identical(key(items[i]), key(items[j])) }
  }
}

// Two lists have the same total if each key that counts for anything is in both or in neither.
pub proof fn sums_agree<A: Exact, B: Exact, K: Exact>(
  a: [A],
  a_key: fn(A) -> K,
  b: [B],
  b_key: fn(B) -> K,
  amount: fn(K) -> Int,
) {
  require has_distinct_keys(a, a_key), has_distinct_keys(b, b_key)
  require every x in a {
    amount(a_key(x)) == 0 or any y in b { identical(b_key(y), a_key(x)) }
  }

  require every y in b {
    amount(b_key(y)) == 0 or any x in a { identical(a_key(x), b_key(y)) }
  }

  claim a.sum(x => amount(a_key(x))) == b.sum(y => amount(b_key(y)))
  decreases b.size

  if b.last() is some(last) {
    if a.find_where(x => identical(a_key(x), b_key(last))) is some(at) {
      sums_agree(a.without(at), a_key, b[..b.size - 1], b_key, amount)
    } else {
      sums_agree(a, a_key, b[..b.size - 1], b_key, amount)
    }
  }
}
