// The packages, side by side.
import editing { Draft }
import router
import ../../src/account
import ../../src/packages { PackageDetails, ShownPackage }
import ./forms { FormButtons, FormDialog }
import ./layout { Shell }
import ./package_screen { PackageFields }
import ./value_views { ValueText }

view PackagesScreen() at "/packages" in Shell {
  live me = await Server.account.me()
  live listed = await Server.packages.list()
  var is_adding = false

  <title>"Packages"</title>
  <header>
    <hgroup>
      <h1>"Packages"</h1>
      <p>"A package varies some of the defaults for every client that's on it."</p>
    </hgroup>
    if @me.allowed.has(:change_settings) {
      <button class="primary" on.click={@is_adding = true}>"New package"</button>
    }
  </header>
  if @listed.is_empty() { <p class="empty">"There are no packages yet."</p> }
  <div class="cards">
    for package in @listed { <PackageCard package={package}/> }
  </div>
  if @is_adding { <NewPackageDialog on.close={@is_adding = false}/> }
}

view PackageCard(package: ShownPackage) {
  <article class="card stack">
    <div class="row">
      <h2><a href="/packages/{package.id}">{package.details.name}</a></h2>
      <span class="badge end">{package.clients.size.with_noun("client", "clients")}</span>
    </div>
    <p class="muted">{package.details.description}</p>
    if package.variations.is_empty() { <p class="empty">"It follows every default."</p> }
    <ul class="list">
      for variation in package.variations key variation.key {
        <li><div>{variation.title}</div> <ValueText value={variation.value}/></li>
      }
    </ul>
  </article>
}

view NewPackageDialog(on.close) {
  var draft = Draft<PackageDetails>.blank()

  <FormDialog title="Add a package" on.close={on.close()}>
    <form
      edits={edit @draft}
      key={1}
      on.submit={
        id = await Server.packages.add(form)
        router.push("/packages/{id}")
      }
    >
      <PackageFields details={edit @draft}/>
      <FormButtons save="Add package" on.cancel={on.close()}/>
    </form>
  </FormDialog>
}
