// Removes a setting, and first shows what each client and each package would lose.
import router
import ../../src/setting_removals { Removal }
import ../../src/settings { ShownSetting }
import ./forms { LoadingDialog }
import ./readings
import ./stakes_table { Stake, StakesTable }

pub view RemovalDialog(setting: ShownSetting, on.close) {
  live removal = Server.setting_removals.preview(setting.key)

  <LoadingDialog
    title="Remove {setting.details.title}?"
    loaded={@removal}
    refusal={@removal.failure}
    on.close={on.close()}
  >
    view content(removal) { <RemovalForm removal={removal} on.close={on.close()}/> }
  </LoadingDialog>
}

// The lists follow the register. If they change, the next press is refused.
view RemovalForm(removal: Removal, on.close) {
  live reading = readings.reading(removal)
  live packages = removal.packages.map(loss => Stake { holder: loss.package, value: loss.value })
  live clients = removal.clients.map(loss => {
    Stake { holder: loss.client, value: loss.value, source: loss.source, package: loss.package }
  })

  live holder = removal.clients.first_where(loss => loss.source is :exception)

  <p>
    "{removal.clients.size.with_noun("client", "clients")} and "
    "{removal.packages.size.with_noun("package", "packages")} would lose a value."
  </p>
  if not @packages.is_empty() {
    <StakesTable class="package-losses" holder={:package} outcome="Would lose" stakes={@packages}/>
  }
  <StakesTable
    class="client-losses"
    holder={:client}
    outcome="Would lose"
    stakes={@clients}
    has_sources
  />
  <form
    class="decision"
    on.submit={
      await @reading.decide(seen => await Server.setting_removals.save(seen))
      router.push("/settings")
    }
  >
    if @holder is some(holder) {
      <p class="alert warning" role="alert">
        "It can't be removed while a client has an exception to it, as {holder.client.name} does."
      </p>
    }
    <footer>
      <button type="button" on.click={on.close()}>"Cancel"</button>
      <button class="danger" disabled={@holder is not none}>"Remove setting"</button>
    </footer>
  </form>
}
