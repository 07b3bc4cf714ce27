// A spring as a blossom. It has a petal for each city on the route, filled in if she sees that
// city.
import ./outcomes { Outcome }

pub view Flower(outcome: Outcome) {
  // Before there's a route, it's the outline of a plain cherry blossom.
  seen = if outcome.seen.is_empty() { List.filled(5, false) } else { outcome.seen }
  petals = seen.size

  <svg
    class="flower"
    class.complete={outcome.is_complete}
    viewBox="-10 -10 20 20"
    aria-hidden="true"
  >
    for i, is_seen in seen key i {
      // A cherry has five petals, so any more have to be narrower.
      <path
        class.seen={is_seen}
        d="M0 0C-4.6-3-4.4-8-1.4-9.6L0-8.2 1.4-9.6C4.4-8 4.6-3 0 0Z"
        transform="rotate({360 * i / petals}) scale({min(1.0, 5.0 / F64(petals))} 1)"
      />
    }
    <circle r="1.7"/>
  </svg>
}
