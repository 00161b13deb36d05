// Gives the ticked clients an exception each, so that they keep today's value through a release.
import time
import widgets/toasts
import ../../src/opt_outs { Tick, Ticked }
import ../../src/proposals { Effect }
import ../../src/register { Reason }
import ./forms { Field, FormButtons, FormDialog }
import ./release_reading { release_reading }
import ./value_views { ValueText }

// `ticked` has the lines as they were when they were ticked. `on.answer` says that the server has
// saved them or refused them.
pub view KeepDialog(
  reading: release_reading,
  setting_key: Text,
  title: Text,
  ticked: List<Effect>,
  on.answer,
  on.close,
) {
  live clients = ticked.size.with_noun("client", "clients")

  fn save(reason: Reason, review_on: time.Date?) {
    ticks = ticked.map(it => Tick { client_id: it.client.id, value: it.before })
    request = Ticked { release_id: reading.id, key: setting_key, ticks }
    await reading.keep_values(request, reason, review_on) catch refusal {
      if refusal.field is none and refusal.kind is :invalid | :forbidden | :not_found {
        await on.answer()
      }

      fail refusal
    }

    toasts.show("Today's value is kept for {@clients}.", kind: :success)
    await on.answer()
    await on.close()
  }

  <FormDialog title="{title}: keep today's value for {@clients}" on.close={on.close()}>
    <p class="muted">"Each gets an exception, which stays whatever becomes of the release."</p>
    <ul class="list ticked" tabindex="0" aria-label="Ticked clients">
      for effect in ticked key effect.client.id {
        <li><div>{effect.client.name}</div> <ValueText value={effect.before}/></li>
      }
    </ul>
    <form on.submit={await save(form)}>
      <div>
        <label>
          "Reason"
          <textarea name="reason" placeholder="Who asked for it, and why?" required></textarea>
        </label>
      </div>
      <Field label="Review on" hint="Optional, and only a reminder." type="date" name="review_on"/>
      <FormButtons save="Save exceptions" on.cancel={on.close()}/>
    </form>
  </FormDialog>
}
