// Searching and sorting the tables of values.
import test_tabs { BrowserTab, css }
import text_search
import unicode
import server/scenarios { wait }
import ../share/values { Kind, Number, Range, Value }
import ./actions { add_setting, except }
import ./agency { at_agency }
import ./cluttered { with_many_packages }
import ./settings

with scenarios, test_tabs

// The titles that a search on Settings finds.
fn found_by(tab: BrowserTab, typed: Str) -> List<Text> {
  tab.type(css("main input[type=search]"), typed)
  wait(1s)
  tab.texts(css("td a"))
}

test "the search finds a default as it's shown, and not as it's stored" {
  with_many_packages(team => {
    add_setting(team.darek, "brand", "Brand", :color, "#112233")
    add_setting(team.darek, "lang", "Language", :choice(["pl", "en", "de"]), "pl")
    tab = team.darek.open_tab("/settings")
    for (typed, title) in [
      ("#112233", "Brand"), ("On", "BLIK"), ("45", "Timeout"), ("pl", "Language"),
    ] {
      expect found_by(tab, typed) == [title]
    }

    for typed in ["1122867", "text", "switch", "number"] { expect found_by(tab, typed).is_empty() }
  })
}

test "a word finds just the rows that show it in their title, key or default" (values: [Value; 4]) {
  set_time_limit(2m)
  at_agency(team => {
    defaults = values.filter(it => kind_for(it).parse(it.written()) == it) + [Value.text("")]
    for at, value in defaults {
      add_setting(team.darek, "key_{at}", "Title {at}", kind_for(value), value.written())
    }

    tab = team.darek.open_tab("/settings")
    titles = tab.texts(css("td a"))
    shown = tab.texts(css("td:nth-child(-n+2)")).chunks(2).map(cells => cells.join(" "))

    // These are the words on the screen, and those in the reply that it's drawn from.
    reply = team.darek.post_call(Server.settings.list()).body
    all_text = "{shown.join(" ")} {reply}"
    for word in Set.of(
      unicode.split_where(all_text, it => it.is_space() or `{}[]:,"`.chars.has(it))
    ) {
      if not word.bytes.all(it => it is '!'..='~') or word.is_empty() { continue }
      wanted =
        List.filled_by(titles.size, at => at).filter(at => text_search.contains(shown[at], word))
      expect found_by(tab, word) == wanted.map(at => titles[at])
    }
  })
}

table kind_for(value: Value) -> Kind {
  :switch(_) => :switch
  :number(_) => :number(Range { least: -999_999_999_999_999, most: 999_999_999_999_999 })
  :color(_)  => :color
  :text(_)   => :text
}

// Presses the header, and returns the values from top to bottom.
fn sorted_values(tab: BrowserTab) -> List<Text> {
  tab.click(css("th button", text: "Final value"))
  tab.texts(css("td strong .value"))
}

test "negative values sort by value, in both directions" {
  with_many_packages(team => {
    add_setting(team.darek, "offset", "Offset", :number(Range { least: -100, most: 1000 }), "5")
    for (id, typed) in [
      (team.kino, "-20"),
      (team.bistro, "-3"),
      (team.zoo, "20"),
      (team.lis, "100"),
    ] {
      except(team.ola, id, "offset", typed)
    }

    tab = team.darek.open_tab("/settings/offset")
    expect sorted_values(tab) == ["-20", "-3", "5", "5", "20", "100"]
    expect sorted_values(tab) == ["100", "20", "5", "5", "-3", "-20"]
  })
}

test "any whole numbers sort by value, on a setting's screen and on a client's" (
  numbers: [Number; 6],
) {
  set_time_limit(2m)
  widest = Range { least: -999_999_999_999_999, most: 999_999_999_999_999 }
  with_many_packages(team => {
    for at, number in numbers {
      add_setting(team.darek, "offset_{at}", "Offset {at}", :number(widest), "{number}")
      except(team.ola, team.client_ids()[at], "offset_0", "{number}")
    }

    // Kino has each of the numbers too, and also a timeout of 45 and a switch.
    for (address, others) in [("/settings/offset_0", List<Int>()), ("/clients/{team.kino}", [45])] {
      tab = team.darek.open_tab(address)
      rising = (numbers.map(it => Int(it)) + others).sorted()
      expect sorted_values(tab).filter_map(it => it.to_int()) == rising
      expect sorted_values(tab).filter_map(it => it.to_int()) == rising.reversed()
    }
  })
}

test "the search finds a value as it's shown" {
  with_many_packages(team => {
    add_setting(team.darek, "offset", "Offset", :number(Range { least: -100, most: 1000 }), "-20")
    tab = team.darek.open_tab("/clients/{team.kino}")
    for (typed, found) in [("-20", ["Offset"]), ("45", ["Timeout"]), ("99", List<Text>())] {
      tab.type(css("main input[type=search]"), typed)
      wait(1s)
      expect tab.texts(css("td a")) == found
    }
  })
}
