// Adds a setting whose key has been used before, and first shows what each client would get.
import ../../src/settings { NewSetting }
import ../../src/used_keys { Reuse }
import ./forms { FormButtons, LoadingDialog }
import ./readings
import ./stakes_table { Stake, StakesTable }

pub view UsedKeyDialog(new: NewSetting, on.save, on.close) {
  live reuse = Server.used_keys.preview(new)

  <LoadingDialog
    title="Add {new.details.title} again?"
    loaded={@reuse}
    refusal={@reuse.failure}
    on.close={on.close()}
  >
    view content(reuse) {
      <ReuseForm reuse={reuse} on.save={await on.save()} on.close={on.close()}/>
    }
  </LoadingDialog>
}

// The list follows the register. If it changes, the next press is refused.
view ReuseForm(reuse: Reuse, on.save, on.close) {
  live reading = readings.reading(reuse)
  live gains = reuse.clients.map(gain => Stake { holder: gain.client, value: gain.value })

  <p>
    "The key " <code>{reuse.new.key}</code> " has been used before. "
    "{reuse.clients.size.with_noun("client", "clients")} would get a value for it again."
  </p>
  <StakesTable class="gains" holder={:client} outcome="Would get" stakes={@gains}/>
  <form
    class="decision"
    on.submit={
      await @reading.decide(seen => await Server.used_keys.save(seen))
      await on.save()
    }
  >
    <FormButtons save="Add it again" on.cancel={on.close()}/>
  </form>
}
