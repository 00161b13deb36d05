import test_tabs
import server/scenarios
import ./actions { add_setting, change, except }
import ./agency { at_agency, pro_timeout }

test "a client's file has its final values, as JSON's own types" with scenarios, test_tabs {
  at_agency(team => {
    add_setting(team.darek, "accent", "Accent", :color, "#00A0FF")
    add_setting(team.darek, "greeting", "Greeting", :text, `Cześć, "Ty"`)
    change(team.darek, "timeout", pro_timeout(team, 30))
    except(team.ola, team.apteka, "pay.blik", "On")
    tab = team.darek.open_tab("/clients/{team.apteka}")
    tab.click("JSON")
    tab.click("Download")
    expected = `{"accent":"#00a0ff","greeting":"Cześć, \"Ty\"","pay.blik":true,"timeout":30}`
    expect json.Tree.read_json(tab.downloads()[0].text())?.json() == expected
  })
}

test "any values read back from the file as they were, and nothing else does" (
  values: List<Value>,
) {
  members =
    List.filled_by(values.size, index => Member { key: "app.{index}", value: values[index] })
  read = json.decode<Map<Text, json.Tree>>(as_object(members))
  expect read.keys() == members.map(member => member.key)
  for index, tree in read.values() {
    match values[index] {
      :switch(is_on) => expect tree.json() == if is_on { "true" } else { "false" }
      :number(number) => expect tree.json() == "{number}"
      :color(rgb) => expect json.decode<Text>(tree.json()) == "#{rgb.hex(6)}"
      :text(text) => expect json.decode<Text>(tree.json()) == text
    }
  }
}
