// Every release.
import locale
import ../../src/account
import ../../src/releases { OpenRelease }
import ./layout { Shell }
import ./release_forms { NewReleaseDialog }

view ReleasesScreen() at "/releases" in Shell {
  live me = await Server.account.me()
  live open = await Server.releases.open()
  var is_adding = false

  <title>"Releases"</title>
  <header>
    <hgroup>
      <h1>"Releases"</h1>
      <p>"A release announces several changes, which are then made together."</p>
    </hgroup>
    if @me.allowed.has(:change_settings) {
      <button class="primary" on.click={@is_adding = true}>"New release"</button>
    }
  </header>
  <OpenReleases open={@open}/>
  if @is_adding { <NewReleaseDialog on.close={@is_adding = false}/> }
}

pub view OpenReleases(open: List<OpenRelease>) {
  <section class="stack open-releases">
    <h2>"Open releases"</h2>
    if open.is_empty() { <p class="muted">"None is open."</p> }
    <ul class="list">
      for release in open {
        <li>
          <div><a href="/releases/{release.id}">{release.name}</a></div>
          if release.planned_on is some(day) { <span class="badge">{locale.date(day)}</span> }
        </li>
      }
    </ul>
  </section>
}
