import test_tabs { BrowserTab, css }
import server/scenarios { wait }
import ./actions { add_package, change, except }
import ./agency { at_agency, pro_timeout }
import ./clients
import ./cluttered { with_many_packages }
import ./reads { rows }
import ./register { Name }

with scenarios, test_tabs

test "the matrix has each client's value for each setting, with its source" {
  at_agency(team => {
    change(team.darek, "timeout", pro_timeout(team, 30))
    except(team.ola, team.apteka, "timeout", "15")
    except(team.piotr, team.zoo, "pay.blik", "On")
    tab = team.ola.open_tab("/matrix")
    expect rows(tab) == [
      "Apteka Pro | Off | 15 Exception",
      "Bistro No package | Off | 15",
      "Kino Pro | Off | 30 Package",
      "Zoo No package | On Exception | 15",
    ]

    tab.type("Setting", "time")
    tab.type("Client or package", "pro")
    wait(1s)
    expect rows(tab) == ["Apteka Pro | 15 Exception", "Kino Pro | 30 Package"]
  })
}

test "its second page starts where the first ends" {
  at_agency(team => {
    for number in 1..=23 {
      _ = team.ola.send(Server.clients.add("Sklep {number}", none))
    }

    tab = team.ola.open_tab("/matrix?page=2")
    expect rows(tab) == ["Sklep 23 No package | Off | 15", "Zoo No package | Off | 15"]

    // A search that leaves few rows mustn't take away the way to their next page.
    tab.visit("/matrix?search=sklep&page_size=10")
    expect tab.is_visible("1–10 of 23")
  })
}

// This measures the table, so a test that calls it runs in Chromium.
fn check_on_a_phone(tab: BrowserTab) {
  tab.resize(390, 800)
  frame = tab.bounding_box(css(".matrix"))
  for name in tab.bounding_boxes(css(".matrix tr > :first-child, .matrix .titled > *")) {
    expect name.x + name.width <= frame.x + frame.width / 2.0
  }

  // Each column of values can be brought out from under the names, and be seen whole.
  for column in 2..=tab.count(css(".matrix thead th")) {
    (names, values) =
      (css(".matrix thead th:first-child"), css(".matrix thead th:nth-child({column})"))
    edge = tab.bounding_box(names).x + tab.bounding_box(names).width
    tab.scroll_by(css(".matrix"), tab.bounding_box(values).x - edge, 0.0)
    wait(1s)
    for value in tab.bounding_boxes(css(".matrix td:nth-child({column}) .value")) {
      expect edge <= value.x and value.x + value.width <= frame.x + frame.width
    }
  }
}

test "on a phone, a long name leaves half of the matrix for the values" {
  with_many_packages(team => {
    name = "Przedsiębiorstwo Handlowo-Usługowe Kowalski i Synowie"
    _ = team.ola.send(Server.clients.add(name, none))
    check_on_a_phone(team.ola.open_tab("/matrix"))
  })
}

test "on a phone, no client's or package's name takes more than half of the matrix" {
  set_time_limit(2m)
  piece = each("a", "W", "Ww ", "漢", "😀", "\u{fdfd}")
  (is_client, is_package) = each((true, false), (false, true), (true, true))
  longest = Name.of(piece.repeat(80 / piece.char_count())) else panic("it fits")
  with_many_packages(team => {
    package_id = add_package(team.darek, if is_package { longest } else { "Max" })
    _ = team.ola.send(Server.clients.add(if is_client { longest } else { "Sklep" }, package_id))
    tab = team.ola.open_tab("/matrix")
    check_on_a_phone(tab)

    // With one narrow column of values, there's room to spare.
    tab.type("Setting", "blik")
    check_on_a_phone(tab)
  })
}

test "one press of its heading turns the order of the clients around" {
  with_many_packages(team => {
    tab = team.darek.open_tab("/matrix")
    tab.click(css("th button", text: "Client"))
    expect tab.texts(css("tbody a")) == ["Zoo", "Sowa", "Lis", "Kino", "Bistro", "Apteka"]
  })
}
