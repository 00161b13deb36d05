import test_tabs { BrowserTab, css }
import server/scenarios
import ../share/values { Range }
import ./agency { add_setting, except }
import ./cluttered { with_leftovers }

with scenarios, test_tabs

// Presses the header, and returns the values from top to bottom.
fn sorted_values(tab: BrowserTab) -> List<Text> {
  tab.click(css("th button", text: "Final value"))
  tab.texts(css("td strong .value"))
}

test "negative values sort by value, in both directions" {
  with_leftovers(team => {
    add_setting(team.darek, "offset", "Offset", :number(Range { least: -100, most: 1000 }), "5")
    for (id, typed) in [
      (team.kino, "-20"),
      (team.bistro, "-3"),
      (team.zoo, "20"),
      (team.lis, "100"),
    ] {
      except(team.ola, id, "offset", typed)
    }

    tab = team.darek.open_tab("/settings/offset")
    expect sorted_values(tab) == ["-20", "-3", "5", "5", "20", "100"]
    expect sorted_values(tab) == ["100", "20", "5", "5", "-3", "-20"]
  })
}
