import test_tabs { css }
import server/scenarios
import ./actions { reuse_of }
import ./agency { at_agency }
import ./cluttered { with_many_packages }

with scenarios

test "a developer adds a package, renames it and removes it" with test_tabs {
  at_agency(team => {
    tab = team.darek.open_tab("/packages")
    tab.click("New package")
    tab.type("Name", "pro ")
    tab.click("Add package")
    expect tab.is_visible("There's already a package called Pro.")
    tab.type("Name", "Mini")
    tab.click("Add package")

    tab.click("Edit")
    tab.type("Name", "MINI")
    tab.click("Save")
    expect tab.texts(css("h1")) == ["MINI package"]

    tab.click("Remove")
    tab.click("Remove package")
    expect tab.texts(css(".card h2")) == ["Pro"]
  })
}

test "an account manager can't change a package" with test_tabs {
  at_agency(team => {
    tab = team.ola.open_tab("/packages")
    expect not tab.is_visible("New package")
    tab.click("Pro")
    expect not tab.is_visible("Edit")

    pro = team.ola.send(Server.packages.one(team.pro))
    mine = PackageDetails { name: "Mine" }
    renaming = Server.packages.update(pro.id, Edit.of(pro.details, mine))
    expect team.ola.send(Server.packages.add(mine)) fails e and e.kind is :forbidden
    expect team.ola.send(renaming) fails e and e.kind is :forbidden
    expect team.ola.send(Server.packages.remove(Seen.of(pro))) fails e and e.kind is :forbidden
  })
}

test "a package can't be removed while a client is on it" with test_tabs {
  at_agency(team => {
    tab = team.darek.open_tab("/packages")
    expect tab.texts(css(".card .badge")) == ["2 clients"]
    tab.click("Pro")
    expect tab.texts(css("section a.button")) == ["Apteka", "Kino"] and not tab.is_visible("Remove")

    pro = team.darek.send(Server.packages.one(team.pro))
    expect team.darek.send(Server.packages.remove(Seen.of(pro))) fails e
      and e.message == "A package can't be removed while a client is on it, as Apteka is."
  })
}

test "a developer picks a setting to vary, and removing that setting takes it out again"
    with test_tabs {
  at_agency(team => {
    tab = team.darek.open_tab("/packages/{team.pro}")
    tab.type("Vary another setting", "time")
    tab.press("enter")
    tab.type("New value", "30")
    tab.click("Save, and change 2 clients")
    tab.click("Edit")
    tab.type("Highest", "29")
    tab.click("Save")
    expect tab.is_visible("The value in Pro is 30, so that has to stay allowed.")

    tab.click("Cancel")
    tab.click("Remove")
    tab.click("Remove setting")
    team.darek.send(reuse_of(team.darek, "timeout", "Timeout", :text, "never"))
    expect team.darek.send(Server.packages.one(team.pro)).variations.is_empty()
  })
}

test "a package isn't offered a setting that it varies already" with test_tabs {
  with_many_packages(team => {
    tab = team.darek.open_tab("/packages/{team.start}")
    tab.type("Vary another setting", "i")
    expect tab.texts(css("[role=option]")) == ["BLIK"]
  })
}
