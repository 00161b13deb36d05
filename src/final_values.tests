import test_tabs { BrowserTab, css }
import server/scenarios { wait }
import ../share/values { Number, Range }
import ./agency { add_setting, except }
import ./cluttered { with_leftovers }

with scenarios, test_tabs

// Presses the header, and returns the values from top to bottom.
fn sorted_values(tab: BrowserTab) -> List<Text> {
  tab.click(css("th button", text: "Final value"))
  tab.texts(css("td strong .value"))
}

test "negative values sort by value, in both directions" {
  with_leftovers(team => {
    add_setting(team.darek, "offset", "Offset", :number(Range { least: -100, most: 1000 }), "5")
    for (id, typed) in [
      (team.kino, "-20"),
      (team.bistro, "-3"),
      (team.zoo, "20"),
      (team.lis, "100"),
    ] {
      except(team.ola, id, "offset", typed)
    }

    tab = team.darek.open_tab("/settings/offset")
    expect sorted_values(tab) == ["-20", "-3", "5", "5", "20", "100"]
    expect sorted_values(tab) == ["100", "20", "5", "5", "-3", "-20"]
  })
}

test "any whole numbers sort by value, on a setting's screen and on a client's" (
  numbers: [Number; 6],
) {
  set_time_limit(2m)
  widest = Range { least: -999_999_999_999_999, most: 999_999_999_999_999 }
  with_leftovers(team => {
    for at, number in numbers {
      add_setting(team.darek, "offset_{at}", "Offset {at}", :number(widest), "{number}")
      except(team.ola, team.client_ids()[at], "offset_0", "{number}")
    }

    // Kino has each of the numbers too, and also a timeout of 45 and a switch.
    for (address, others) in [("/settings/offset_0", List<Int>()), ("/clients/{team.kino}", [45])] {
      tab = team.darek.open_tab(address)
      rising = (numbers.map(it => Int(it)) + others).sorted()
      expect sorted_values(tab).filter_map(it => it.to_int()) == rising
      expect sorted_values(tab).filter_map(it => it.to_int()) == rising.reversed()
    }
  })
}

test "the search finds a value as it's shown" {
  with_leftovers(team => {
    add_setting(team.darek, "offset", "Offset", :number(Range { least: -100, most: 1000 }), "-20")
    tab = team.darek.open_tab("/clients/{team.kino}")
    for (typed, found) in [("-20", ["Offset"]), ("45", ["Timeout"]), ("99", List<Text>())] {
      tab.type(css("main input[type=search]"), typed)
      wait(1s)
      expect tab.texts(css("td a")) == found
    }
  })
}
