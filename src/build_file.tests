import test_tabs
import server/scenarios
import ./agency { add_setting, at_agency, change, except, pro_timeout }

test "a client's file has its final values, as JSON's own types" with scenarios, test_tabs {
  at_agency(team => {
    add_setting(team.darek, "accent", "Accent", :color, "#00A0FF")
    add_setting(team.darek, "greeting", "Greeting", :text, `Cześć, "Ty"`)
    change(team.darek, "timeout", pro_timeout(team, 30))
    except(team.ola, team.apteka, "pay.blik", "On")
    tab = team.darek.open_tab("/clients/{team.apteka}")
    tab.click("JSON")
    tab.click("Download")
    expected = `{"accent":"#00a0ff","greeting":"Cześć, \"Ty\"","pay.blik":true,"timeout":30}`
    expect json.Tree.read_json(tab.downloads()[0].text())?.json() == expected
  })
}
