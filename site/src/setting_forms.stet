// The dialogs that add a setting and edit one.
import editing { Draft }
import router
import widgets/combobox { MultiSelect, Option }
import ../../src/settings { Details, NewSetting, ShownSetting }
import ./forms { Field, FormButtons, FormDialog }
import ./used_key_dialog { UsedKeyDialog }
import ./value_views { ValueField }

pub view NewSettingDialog(on.close) {
  var draft = Draft<NewSetting>.blank()
  var reused: NewSetting? = none

  <FormDialog title="Add a setting" on.close={on.close()}>
    <form
      edits={edit @draft}
      key={1}
      on.submit={
        key = await Server.settings.add(form) catch refusal {
          if refusal.code != "used_key" { fail refusal }
          @reused = @draft.value()
          return
        }
        router.push("/settings/{key}")
      }
    >
      <Field
        label="Key"
        hint="What the app's code calls it, such as payments.blik. It can't be changed later."
        value={edit @draft.key}
        autocapitalize="none"
        required
      />
      <DetailsFields details={edit @draft.details} on.kind={@draft.default.set("")}/>
      if @draft.details.kind.value() is some(kind) {
        <ValueField label="First default" kind={kind} typed={edit @draft.default}/>
      }
      <FormButtons save="Add setting" on.cancel={on.close()}/>
    </form>
  </FormDialog>
  if @reused is some(new) {
    <UsedKeyDialog
      new={new}
      on.save={
        // Another form has saved this one's text, which would be taken for lost if it went with it.
        @draft = Draft<NewSetting>.blank()
        await next_draw()
        on.close()
        router.push("/settings/{new.key}")
      }
      on.close={@reused = none}
    />
  }
}

pub view EditSettingDialog(setting: ShownSetting, on.close) {
  var draft = Draft.of(setting.details)

  <FormDialog title="Edit {setting.key}" on.close={on.close()}>
    <form
      edits={edit @draft}
      key={setting.key}
      on.submit={
        await Server.settings.update(setting.key, form)
        on.close()
      }
    >
      <DetailsFields details={edit @draft}/>
      <FormButtons save="Save" on.cancel={on.close()}/>
    </form>
  </FormDialog>
}

view DetailsFields(edit details: Draft<Details>, on.kind) {
  <Field label="Title" value={edit @details.title} required/>
  <div><label>"Description" <textarea value={edit @details.description}></textarea></label></div>
  <label>
    "Kind"
    <select value={edit @details.kind} on.change={on.kind()}>
      <option value="switch">"On or off"</option>
      <option value="number">"Whole number"</option>
      <option value="choice">"One of a list"</option>
      <option value="color">"Color"</option>
      <option value="text">"Text"</option>
    </select>
  </label>
  if @details.kind.number.is_on() {
    <div class="columns" style.--column-width="8rem">
      <Field label="Lowest" value={edit @details.kind.number.least} required/>
      <Field label="Highest" value={edit @details.kind.number.most} required/>
    </div>
  }
  if @details.kind.choice.is_on() {
    <div form-part={edit @details.kind.choice}>
      <label for="options">"Options"</label>
      <MultiSelect
        id="options"
        placeholder="Type one, and press Enter"
        allows_custom={true}
        options={[]}
        chosen={@details.kind.choice.map(option => Option {
          value: option.text(),
          label: option.text(),
        })}
        on.change={
          @details.kind.choice.clear()
          for option in value { @details.kind.choice.push(Draft.of(option.value)) }
        }
      />
    </div>
  }
}
