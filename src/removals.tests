// Removing something can't be undone, so it mustn't take along what the person hasn't seen.
import calls { ExportCall, Seen }
import test_tabs { css }
import server/scenarios { wait }
import ../share/values { Value }
import ./actions {
  add_package, add_setting, change, edit_setting, except, removal_of, remove_exception,
  rename_client, rename_package, vary,
}
import ./agency { Agency, at_agency, pro_timeout }
import ./clients
import ./exceptions
import ./final_values
import ./packages
import ./reads { final_value, timeouts, values_of }

with scenarios

test "removing a setting doesn't lose a package's value that came meanwhile" with test_tabs {
  at_agency(team => {
    tab = team.darek.open_tab("/settings/timeout")
    tab.click("Remove")
    change(team.admin, "timeout", pro_timeout(team, 30))
    wait(2s)
    tab.click("Remove setting")
    expect tab.address() == "/settings/timeout" and timeouts(team.darek) == ["30", "15", "30", "15"]

    tab.click("Remove setting")
    expect tab.texts(css("td a")) == ["BLIK"]
  })
}

type Removal = setting | package | client | exception

type Meanwhile =
  | new_default
  | new_value_in_pro
  | new_value_in_mini
  | retitled_setting
  | renamed_package
  | renamed_client
  | new_exception
  | other_value
  | other_reason
  | swapped_exception
  | removed_exception

// They can remove the timeout, the Mini package, Bistro, or Bistro's exception to BLIK.
data Desk { team: Agency, mini: Text }

fn Desk.new(team: Agency) -> Desk {
  add_setting(team.darek, "greeting", "Greeting", :text, "Witaj")
  except(team.ola, team.bistro, "pay.blik", "On")
  Desk { team, mini: add_package(team.darek, "Mini") }
}

fn Desk.make(self, meanwhile: Meanwhile) {
  (admin, bistro) = (@team.admin, @team.bistro)
  match meanwhile {
    :new_default => change(admin, "timeout", :default(:number(20)))
    :new_value_in_pro => change(admin, "timeout", pro_timeout(@team, 30))
    :new_value_in_mini => vary(admin, "timeout", @mini, Value.number(5))
    :retitled_setting => edit_setting(admin, "timeout", it => { it.title = "Delay" })
    :renamed_package => rename_package(admin, @mini, "Midi")
    :renamed_client => rename_client(admin, bistro, "Bar")
    :new_exception => except(admin, bistro, "greeting", "Hej")
    :other_value => except(admin, bistro, "pay.blik", "Off")
    :other_reason => except(admin, bistro, "pay.blik", "On", reason: "In the contract")
    :swapped_exception => for step in [Meanwhile.removed_exception, :new_exception] { @make(step) }
    :removed_exception => remove_exception(admin, bistro, "pay.blik")
  }
}

// All that would be lost, read from other screens than the one that the removal checks.
fn Desk.at_stake(self, removal: Removal) -> List<Text> {
  reader = @team.admin
  varied = reader.send(Server.packages.list()).flat_map(package => {
    package.variations.map(it => (package.id, it.key, it.value.written()))
  })

  own = reader.send(Server.final_values.of_client(@team.bistro))
  exceptions = own.filter_map(row => row.exception.map(it => (row.key, it.terms)))
  match removal {
    :setting => {
      timeout = final_value(reader, @team.zoo, "timeout")
      in_packages = varied.filter(it => it.1 == "timeout").map(it => Text("{it.0} {it.2}"))
      losses = values_of(reader, "timeout")
      in_packages + losses + [timeout.title, timeout.layers.default.written()]
    }
    :package => {
      name = reader.send(Server.packages.list())[1].details.name
      varied.filter(it => it.0 == @mini).map(it => Text("{it.1} {it.2}")) + [Text(name)]
    }
    :client =>
      exceptions.map(it => Text("{it.0} {it.1.typed} {it.1.reason}")) + [own[0].client.name]
    :exception => {
      exceptions.filter(it => it.0 == "pay.blik").map(it => Text("{it.1.typed} {it.1.reason}"))
    }
  }
}

// The request that a screen which was drawn now would send.
fn Desk.request(self, removal: Removal) -> ExportCall<()> {
  admin = @team.admin
  match removal {
    :setting => removal_of(admin, "timeout")
    :package => Server.packages.remove(Seen.of(admin.send(Server.packages.one(@mini))))
    :client => Server.clients.remove(Seen.of(admin.send(Server.clients.one(@team.bistro))))
    :exception => Server.exceptions.remove(Seen.of(final_value(admin, @team.bistro, "pay.blik")))
  }
}

test "a removal is refused if what it would destroy has changed since it was shown" {
  removal = Removal.all[each(0..Removal.all.size)]
  meanwhile = Meanwhile.all[each(0..Meanwhile.all.size)]
  at_agency(team => {
    desk = Desk(team)
    (shown, request) = (desk.at_stake(removal), desk.request(removal))
    desk.make(meanwhile)
    if desk.at_stake(removal) != shown {
      expect team.admin.send(request) fails e and e.code == "changed_elsewhere"
      return
    }

    // Other work doesn't get in its way. But an exception's question has its client's name.
    if removal is not :exception or meanwhile is not :renamed_client { team.admin.send(request) }
  })
}
