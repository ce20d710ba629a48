// The board's chart has one of these bars for each request. Its whole length is what the request
// would have if no vote ever faded, and the lit part is what it has.
import ../../share/fading { full_strength }
import ../../src/state { Support }
import ./words

// A request that `most_voters` people have voted for fills the width.
pub view StrengthBar(support: Support, most_voters: Int) {
  live scale = max(1, most_voters) * full_strength

  <div class="strength">
    <p>
      <strong>{words.points(support.strength)}</strong>
      <span>"{support.ever_voted.with_commas()} ever voted"</span>
    </p>
    <div class="track" aria-hidden="true">
      <div class="ever" style.width="{percent(support.ever_voted * full_strength, @scale)}%"></div>
      <div class="present" style.width="{percent(support.strength, @scale)}%"></div>
    </div>
  </div>
}

fn percent(part: Int, whole: Int) -> F64 { 100.0 * F64(part) / F64(whole) }

pub view Legend(is_frozen: Bool) {
  <ul class="legend">
    <li>
      <span class="present"></span> if is_frozen { "Frozen strength" } else { "Present strength" }
    </li>
    <li><span class="ever"></span>"Everyone who ever voted, at six points each"</li>
  </ul>
}
