// Clears a setting's leftovers, and first lists them.
import widgets/toasts
import ../../src/leftovers { Leftovers }
import ../../src/settings { ShownSetting }
import ./forms { LoadingDialog }
import ./readings
import ./stakes_table { Stake, StakesTable }

pub view LeftoversDialog(setting: ShownSetting, on.close) {
  live found = Server.leftovers.preview(setting.key)

  <LoadingDialog
    title="Clear the leftovers of {setting.details.title}?"
    loaded={@found}
    refusal={@found.failure}
    on.close={on.close()}
  >
    view content(found) { <LeftoversForm found={found} on.close={on.close()}/> }
  </LoadingDialog>
}

// The list follows the register. If it changes, the next press is refused. So the form stays even
// while the list is empty, or it would forget a default that's changed and then changed back.
view LeftoversForm(found: Leftovers, on.close) {
  live reading = readings.reading(found)
  live losses = found.packages.map(holder => Stake { holder, value: found.default })

  if @losses.is_empty() {
    <p>"This setting has no leftovers now."</p>
  } else {
    <p>
      "{found.followers.with_noun("more client", "more clients")} would follow the default. "
      "No client's value would change."
    </p>
    <StakesTable class="package-losses" holder={:package} outcome="Would lose" stakes={@losses}/>
    <p class="muted">"Exceptions always stay, even those that equal the default."</p>
  }
  <form
    class="decision"
    on.submit={
      await @reading.decide(seen => await Server.leftovers.clear(seen))
      toasts.show("The leftovers are cleared.", kind: :success)
      on.close()
    }
  >
    <footer>
      <button type="button" on.click={on.close()}>"Cancel"</button>
      <button class="primary" disabled={@losses.is_empty()}>"Clear the list"</button>
    </footer>
  </form>
}
