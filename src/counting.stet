// This is only used by proofs.

// If the items of `xs` that pass have different keys, and each key is that of an item of `ys` that
// passes, then at least as many of those pass.
pub proof fn count_fits<X: Exact, Y: Exact, K: Exact>(
  xs: [X],
  x_passes: fn(X) -> Bool,
  x_key: fn(X) -> K,
  ys: [Y],
  y_passes: fn(Y) -> Bool,
  y_key: fn(Y) -> K,
) {
  require every i in 0..xs.size {
    every j in 0..i {
      if x_passes(xs[i]) and x_passes(xs[j]) { x_key(xs[i]) != x_key(xs[j]) }
    }
  }

  require every x in xs {
    if x_passes(x) {
      any y in ys { y_passes(y) and y_key(y) == x_key(x) }
    }
  }

  claim xs.count(x_passes) <= ys.count(y_passes)

  filter_is(xs, x_passes)
  filter_is(ys, y_passes)
  map_is(ys.filter(y_passes), y_key)
  pigeonhole(xs.filter(x_passes), x_key, ys.filter(y_passes).map(y_key))
}
