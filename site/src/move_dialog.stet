// Moves a client to another package, and first shows what that would change.
import ../../src/clients { ShownClient }
import ../../src/moves { Move }
import ../../src/packages
import ./client_forms { PackageOptions }
import ./forms { FormButtons, FormDialog }
import ./readings
import ./value_views { ValueChange, ValueText }

pub view MoveDialog(client: ShownClient, on.close) {
  live listed = Server.packages.list()
  var chosen: Text = client.package?.id else ""
  live move = Server.moves.preview(client.id, if @chosen.is_empty() { none } else { @chosen })

  <FormDialog title="Move {client.name}" on.close={on.close()}>
    if @listed is some(listed) {
      <label>
        "To package" <select value={edit @chosen}><PackageOptions listed={listed}/></select>
      </label>
    }
    if @move.failure is some(refusal) { <p class="alert danger">{refusal.message}</p> }
    if @move is some(move) {
      <MoveForm key={@chosen} move={move} on.close={on.close()}/>
    }
  </FormDialog>
}

view MoveForm(move: Move, on.close) {
  live reading = readings.reading(move)

  <form
    on.submit={
      await @reading.decide(seen => await Server.moves.save(seen))
      on.close()
    }
  >
    if move.to == move.from {
      <p class="muted">
        "Choose another package to see what would change. Exceptions always stay."
      </p>
    } else if move.differences.is_empty() {
      <p class="muted">"None of its values would change."</p>
    }
    <ul class="list">
      for difference in move.differences key difference.key {
        <li>
          <div>{difference.title}</div>
          if difference.after.exception is some(own) {
            <span class="muted">"Its exception keeps " <ValueText value={own}/></span>
          } else {
            <ValueChange before={difference.before.value()} after={difference.after.value()}/>
          }
        </li>
      }
    </ul>
    <FormButtons save="Move" on.cancel={on.close()}/>
  </form>
}
