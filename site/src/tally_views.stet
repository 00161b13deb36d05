// How many clients override a default.
import ../../share/layers { Source }
import ../../src/tallies { Tally }

// The whole bar is every client, and what's left unfilled is those that follow the default.
pub view TallyBar(tally: Tally) {
  live label = "{tally.by_exception} by exception, {tally.by_package} by package"

  <span class="tally from-default" role="img" tabindex="0" aria-label={@label} data-tip={@label}>
    <span class="from-exception" style.width="{percent(tally.by_exception, tally.clients)}%"></span>
    <span class="from-package" style.width="{percent(tally.by_package, tally.clients)}%"></span>
  </span>
}

fn percent(part: Int, whole: Int) -> F64 { 100.0 * F64(part) / F64(max(whole, 1)) }

pub view Legend() {
  <span class="legend">
    for source in reverse Source.all { <span class="from-{source.name}">{source.label}</span> }
  </span>
}
