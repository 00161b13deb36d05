import tasks
import test_tabs { css }
import server/scenarios { wait }
import ../share/values
import ./actions { change, except, removal_of }
import ./agency { at_agency, pro_timeout }
import ./reads { final_value, rows }
import ./settings { Details }

with scenarios

test "an account manager records an exception, edits it and removes it" with test_tabs {
  at_agency(team => {
    tab = team.ola.open_tab("/clients/{team.bistro}")
    tab.click("Override Timeout for Bistro")
    tab.type("Value", "121")
    tab.type("Reason", " ")
    tab.click("Save exception")
    expect tab.texts(css(".field-error")) == ["Give a reason, in up to 500 characters."]
    tab.type("Reason", "Shared tablets")
    tab.click("Save exception")
    expect tab.texts(css(".field-error")) == ["Enter a whole number from 1 to 120."]
    tab.type("Value", "5")
    tab.click("Save exception")
    expect rows(tab)[0]
      == "Timeout timeout | 5 | Exception | Shared tablets Ola, Mar 1, 2027 · Beats the default (15)"

    tab.click("Edit Timeout for Bistro")
    tab.type("Value", "15")
    expect tab.has_text(css("dialog .alert"), "That's the same as the default.")
    tab.click("Save exception")
    expect rows(tab)[0].starts_with("Timeout timeout | 15 | Exception")

    tab.click("Remove Timeout for Bistro")
    tab.click("Remove exception")
    expect rows(tab)[1] == "Timeout timeout | 15 | Default | Override"
  })
}

test "nobody but its manager or an admin can change a client's exceptions" with test_tabs {
  at_agency(team => {
    except(team.ola, team.bistro, "timeout", "5")
    for outsider in [copy team.piotr, copy team.darek] {
      tab = outsider.open_tab("/clients/{team.bistro}")
      expect tab.is_visible("Agreed") and tab.count(css("tbody button")) == 0

      seen = Seen.of(final_value(outsider, team.bistro, "timeout"))
      expect outsider.send(Server.exceptions.remove(seen)) fails e and e.kind is :forbidden
      expect except(outsider, team.bistro, "pay.blik", "On") fails e
        and e.message == "Only this client's account manager or an admin can change it."
    }

    except(team.admin, team.bistro, "timeout", "6")
    expect final_value(team.ola, team.bistro, "timeout").exception?.author == "Admin"
    except(team.ola, team.bistro, "timeout", "6")
    expect final_value(team.ola, team.bistro, "timeout").exception?.author == "Admin"
  })
}

test "a review can't be set in the past, and an exception outlasts its review" with test_tabs {
  at_agency(team => {
    tab = team.ola.open_tab("/clients/{team.bistro}")
    tab.click("Override BLIK for Bistro")
    tab.type("Value", "On")
    tab.type("Reason", "A trial")
    tab.type("Review on", "2027-02-28")
    tab.click("Save exception")
    expect tab.texts(css(".field-error")) == ["That day has passed. Choose today or later."]
    tab.type("Review on", "2027-03-02")
    tab.click("Save exception")
    expect tab.is_visible("Review on Mar 2, 2027")
    tab.close()

    wait(24h)
    on_the_day = team.ola.open_tab("/clients/{team.bistro}")
    expect on_the_day.is_visible("Due for review since Mar 2, 2027")
    on_the_day.close()

    wait(24h)
    later = team.ola.open_tab("/clients/{team.bistro}")
    expect later.is_visible("Due for review since Mar 2, 2027")
    later.click("Edit BLIK for Bistro")
    later.type("Reason", "A longer trial")
    later.click("Save exception")
    expect rows(later)[0].starts_with("BLIK pay.blik | On | Exception | A longer trial")
  })
}

test "of two people who record the same exception at once, one is refused" {
  at_agency(team => {
    people = [copy team.ola, copy team.admin]
    replies = tasks.map_index(2, i => {
      change = Edit<Terms?>.of(none, Terms { typed: "{i + 1}", reason: "Mine" })
      people[i].post_call(Server.exceptions.save(team.bistro, "timeout", change))
    })

    expect replies.count(reply => reply.status() == 200) == 1
    winner = if replies[0].status() == 200 { "1" } else { "2" }
    expect final_value(team.ola, team.bistro, "timeout").written == winner
  })
}

test "an exception that has changed isn't removed from a page that's behind" {
  at_agency(team => {
    except(team.ola, team.bistro, "timeout", "5")
    seen = Seen.of(final_value(team.ola, team.bistro, "timeout"))
    except(team.admin, team.bistro, "timeout", "6")
    expect team.ola.send(Server.exceptions.remove(seen)) fails e and e.code == "changed_elsewhere"
  })
}

test "a developer can't take away a setting or a value that an exception uses" {
  at_agency(team => {
    except(team.ola, team.bistro, "timeout", "90")
    timeout = team.darek.send(Server.settings.one("timeout"))
    narrower = Details { ..timeout.details, kind: :number(values.Range { least: 1, most: 89 }) }
    narrowing = Server.settings.update("timeout", Edit.of(timeout.details, narrower))
    expect team.darek.send(narrowing) fails e
      and e.message == "Bistro's exception is 90, so that has to stay allowed."
    expect team.darek.send(removal_of(team.darek, "timeout")) fails e
      and e.message
        == "This setting can't be removed while a client has an exception to it, as Bistro does."
  })
}

test "an edit doesn't overwrite someone else's until the person says so" with test_tabs {
  at_agency(team => {
    except(team.ola, team.bistro, "timeout", "5")
    tab = team.ola.open_tab("/settings/timeout")
    tab.click("Edit Timeout for Bistro")
    tab.type("Value", "7")
    except(team.admin, team.bistro, "timeout", "6")
    wait(2s)
    tab.click("Save exception")
    expect final_value(team.ola, team.bistro, "timeout").written == "6"
    tab.click("Keep mine")
    tab.click("Save exception")
    expect final_value(team.ola, team.bistro, "timeout").written == "7"
  })
}

test "removing an exception first says what the client would fall back to" with test_tabs {
  at_agency(team => {
    change(team.darek, "timeout", pro_timeout(team, 30))
    except(team.ola, team.apteka, "timeout", "5")
    except(team.ola, team.apteka, "pay.blik", "On")
    tab = team.ola.open_tab("/clients")
    expect rows(tab)[0] == "Apteka | Pro | Ola (you) | 2"
    tab.click("Apteka")
    tab.click("Remove Timeout for Apteka")
    expect tab.is_visible("The value will be “30”, and will follow the Pro package from now on.")
  })
}
