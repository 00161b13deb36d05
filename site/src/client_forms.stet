// The dialogs that add a client and change one.
import editing { Draft }
import router
import ../../src/clients { ShownClient }
import ../../src/packages { ShownPackage }
import ../../src/people
import ./forms { Field, FormButtons, FormDialog }

pub view NewClientDialog(on.close) {
  live listed = Server.packages.list()

  <FormDialog title="Add a client" on.close={on.close()}>
    <form
      on.submit={
        id = await Server.clients.add(form)
        router.push("/clients/{id}")
      }
    >
      <Field label="Name" name="name" required autocomplete="off"/>
      <label>
        "Its package" <select name="package_id"><PackageOptions listed={@listed else []}/></select>
      </label>
      <FormButtons save="Add client" on.cancel={on.close()}/>
    </form>
  </FormDialog>
}

pub view PackageOptions(listed: [ShownPackage]) {
  <option value="">"No package"</option>
  for package in listed {
    <option value={package.id}>{package.details.name}</option>
  }
}

pub view RenameDialog(client: ShownClient, on.close) {
  var draft = Draft.of(client.name)

  <FormDialog title="Rename the client" on.close={on.close()}>
    <form
      edits={edit @draft}
      key={client.id}
      on.submit={
        await Server.clients.rename(client.id, form)
        on.close()
      }
    >
      <Field label="Name" value={edit @draft} required/>
      <FormButtons save="Save" on.cancel={on.close()}/>
    </form>
  </FormDialog>
}

pub view HandOverDialog(client: ShownClient, on.close) {
  live managers = Server.people.managers()
  var draft = Draft.of(client.manager?.id)

  <FormDialog title="Hand over {client.name}" on.close={on.close()}>
    <form
      edits={edit @draft}
      key={client.id}
      on.submit={
        await Server.clients.hand_over(client.id, form)
        on.close()
      }
    >
      <label>
        "Account manager"
        <select value={edit @draft}>
          <option value="">"Nobody"</option>
          if client.manager is some(current) { <option value={current.id}>{current.name}</option> }
          for manager in @managers else [] if manager.id != client.manager?.id {
            <option value={manager.id}>{manager.name}</option>
          }
        </select>
      </label>
      <FormButtons save="Save" on.cancel={on.close()}/>
    </form>
  </FormDialog>
}
