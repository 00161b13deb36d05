import tasks
import server/scenarios
import ./account { signed_in }
import ./clients
import ./main { play }
import ./people { invited }

test "only an admin can load the sample, and only into an empty register" with scenarios {
  play(() => {
    (admin, ola, darek) = (signed_in("admin"), invited("Ola").0, invited("Darek", :developer).0)
    _ = invited("Piotr")
    expect darek.send(Server.sample.load()) fails e and e.kind is :forbidden
    expect ola.send(Server.sample.load()) fails e and e.kind is :forbidden

    admin.send(Server.sample.load())
    listed = ola.send(Server.clients.list())
    expect listed.size == 12 and listed.count(client => client.may_change) == 6
    expect admin.send(Server.sample.load()) fails e
      and e.message == "The sample can only be loaded into an empty register."
  })
}

test "of two admins who load the sample at once, one is refused" with scenarios {
  play(() => {
    admins = [signed_in("admin"), invited("Ann", :admin).0]
    replies = tasks.map_index(2, i => admins[i].post_call(Server.sample.load()))
    expect replies.count(reply => reply.status() == 200) == 1
    expect admins[0].send(Server.clients.list()).size == 12
  })
}
