import tasks
import test_tabs { css, open_tab }
import server/scenarios
import ./account { sign_in_by_form, signed_in }
import ./clients
import ./main { play }
import ./people { invited }

test "only an admin can load the sample, and only into an empty register" with scenarios {
  play(() => {
    (admin, ola, darek) = (signed_in("admin"), invited("Ola").0, invited("Darek", :developer).0)
    _ = invited("Piotr")
    expect darek.send(Server.sample.load()) fails e and e.kind is :forbidden
    expect ola.send(Server.sample.load()) fails e and e.kind is :forbidden

    admin.send(Server.sample.load())
    listed = ola.send(Server.clients.list())
    expect listed.size == 12 and listed.count(client => client.may_change) == 6
    expect admin.send(Server.sample.load()) fails e
      and e.message == "The sample can only be loaded into an empty register."
  })
}

test "of two admins who load the sample at once, one is refused" with scenarios {
  play(() => {
    admins = [signed_in("admin"), invited("Ann", :admin).0]
    replies = tasks.map_index(2, i => admins[i].post_call(Server.sample.load()))
    expect replies.count(reply => reply.status() == 200) == 1
    expect admins[0].send(Server.clients.list()).size == 12
  })
}

test "the example in README.md runs as it's shown" with scenarios, test_tabs {
  play(() => {
    tab = open_tab("/")
    sign_in_by_form(tab, "admin", "a-password")
    expect tab.is_visible("The register is empty")
    tab.click("Load a sample agency")
    expect tab.texts(css(".stats dd")) == ["12", "10", "14"]

    for link in ["Settings", "Session timeout (min)", "Change the default"] { tab.click(link) }
    tab.type("New value", "45")
    expect tab.texts(css(".preview h2")) == ["Would change", "Opted out"]
    expect tab.count(css(".outcome-reached td", text: "30 → 45")) == 10
    expect tab.texts(css("section.outcome-opted_out td:nth-child(-n+2)"))
      == ["Apteka Pod Lipą", "10", "Optyk Wiśniewski", "30"]

    tab.click("Save, and change 10 clients")
    expect tab.is_visible("Saved. It reached 10 clients.")
    expect tab.address() == "/settings/session.minutes"
  })
}
