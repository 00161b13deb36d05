// A sentence ends in one full stop, even if its last word is a name that has its own.
import test_tabs
import server/scenarios
import ./clients
import ./cluttered { with_leftovers }

with scenarios, test_tabs

test "a client's name that's taken is refused with one full stop" {
  with_leftovers(team => {
    _ = team.ola.send(Server.clients.add("Kowalski Sp. z o.o.", none))
    expect team.ola.send(Server.clients.add("Kowalski Sp. z o.o.", none)) fails e
      and e.message == "There's already a client called Kowalski Sp. z o.o."
    expect team.ola.send(Server.clients.add("Kino", none)) fails e
      and e.message == "There's already a client called Kino."
  })
}
