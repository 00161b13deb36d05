import server/scenarios
import ./agency { change, except }
import ./cluttered { with_leftovers }

with scenarios

test "the list has each package that repeats the default, even one that no client is on" {
  with_leftovers(team => {
    expect team.listed() == (["Plus", "Pro", "Trial"], 3)
    expect team.listed(key: "blik") == (["Pro"], 2)
  })
}

test "the list goes by today's default" {
  with_leftovers(team => {
    change(team.darek, "timeout", :default(:number(10)))
    expect team.listed() == (["Start"], 1)

    // This is only what Apteka's exception says.
    change(team.darek, "timeout", :default(:number(20)))
    expect team.listed() == ([], 0)
  })
}

test "a client whose exception equals the default isn't counted, whatever its package" {
  with_leftovers(team => {
    for id in [team.kino, team.bistro, team.zoo] { except(team.ola, id, "timeout", "45") }
    expect team.listed() == (["Plus", "Pro", "Trial"], 2)
  })
}
