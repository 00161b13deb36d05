// How a setting's value is shown and entered.
import editing { Draft }
import ../../share/layers { Source }
import ../../share/values { Kind, Value }
import ./forms { Field }

pub view ValueText(value: Value) {
  <span class="value">
    if value is :color(rgb) { <Swatch rgb={rgb}/> }
    if value == :text("") { <i class="muted">"{value.shown()}"</i> } else { "{value.shown()}" }
  </span>
}

pub view ValueChange(before: Value, after: Value) {
  <span>
    <span class="muted"><ValueText value={before}/> " → "</span>
    <strong><ValueText value={after}/></strong>
  </span>
}

// The server reads what's entered with `Kind.parse`.
pub view ValueField(label: Str, kind: Kind, edit typed: Draft<Text>) {
  match kind {
    :switch => <OptionsField label={label} options={["Off", "On"]} typed={edit @typed}/>
    :choice(options) => <OptionsField label={label} options={options} typed={edit @typed}/>
    :number(range) => <Field
      label={label}
      hint="From {range.least} to {range.most}"
      value={edit @typed}
      required
    />
    :color => <ColorField label={label} typed={edit @typed}/>
    :text => <Field label={label} value={edit @typed}/>
  }
}

view OptionsField(label: Str, options: [Text], edit typed: Draft<Text>) {
  <div>
    <label>
      {label}
      <select value={edit @typed} required>
        if not options.has(@typed.text()) { <option value="">"Choose…"</option> }
        for option in options { <option value={option}>{option}</option> }
      </select>
    </label>
  </div>
}

// A brand's color is usually pasted as a code, so this is a text field with a sample beside it.
view ColorField(label: Str, edit typed: Draft<Text>) {
  <div>
    <label>
      {label}
      <span class="input">
        if Kind.color.parse(@typed.text()) is some(:color(rgb)) { <Swatch rgb={rgb}/> }
        <input value={edit @typed} placeholder="#1d4ed8" required/>
      </span>
    </label>
  </div>
}

view Swatch(rgb: Int) {
  <span
    class="swatch"
    style.background-color="rgb({rgb >> 16} {(rgb >> 8) & 255} {rgb & 255})"
  ></span>
}

pub view SourceBadge(source: Source) {
  <span class="badge from-{source.name}">{source.label}</span>
}

// A setting's title and key, as a link to its screen.
pub view SettingLink(setting_key: Str, title: Str) {
  <span class="titled">
    <a href="/settings/{setting_key}">{title}</a>
    <small class="key">{setting_key}</small>
  </span>
}
