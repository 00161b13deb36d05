// The dialogs that add a client and change one.
import router
import ../../src/clients
import ../../src/packages
import ./forms { Field, FormButtons, FormDialog }

pub view NewClientDialog(on.close) {
  <FormDialog title="Add a client" on.close={on.close()}>
    <form
      on.submit={
        id = await Server.clients.add(form)
        router.push("/clients/{id}")
      }
    >
      <Field label="Name" name="name" required autocomplete="off"/>
      <label>"Its package" <select name="package_id"><PackageOptions/></select></label>
      <FormButtons save="Add client" on.cancel={on.close()}/>
    </form>
  </FormDialog>
}

view PackageOptions() {
  live listed = Server.packages.list()

  <option value="">"No package"</option>
  for package in @listed else [] {
    <option value={package.id}>{package.details.name}</option>
  }
}
