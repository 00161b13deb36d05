// Picks a setting by typing some of its title or key.
import text_search
import widgets/combobox { Combobox }
import ../../src/settings

// It doesn't offer the keys in `except`. `on.pick` is given a key.
pub view SettingPicker(label: Str, except: List<Text> = [], edit typed: Text = "", on.pick: Text) {
  live listed = Server.settings.list()
  live matches = (@listed else []).filter(setting => {
    text_search.contains("{setting.title} {setting.key}", @typed) and not except.has(setting.key)
  })

  <div class="end">
    <Combobox
      aria-label={label}
      placeholder="{label}…"
      mode={:auto_highlight}
      text={@typed}
      options={@matches}
      on.input={@typed = value}
      on.pick={on.pick(value.key)}
    >
      view row(setting) { {setting.title} }
    </Combobox>
  </div>
}
