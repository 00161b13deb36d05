// Every release.
import locale
import extra/data_table { column }
import ../../src/account
import ../../src/releases { OpenRelease, PastRelease }
import ./layout { Shell }
import ./release_forms { NewReleaseDialog }
import ./tables { Paging }

view ReleasesScreen() at "/releases" in Shell {
  live me = await Server.account.me()
  live open = await Server.releases.open()
  live past = await Server.releases.past()
  var is_adding = false

  <title>"Releases"</title>
  <header>
    <hgroup>
      <h1>"Releases"</h1>
      <p>"A release announces several changes, which are then made together."</p>
    </hgroup>
    if @me.allowed.has(:change_settings) {
      <button class="primary" on.click={@is_adding = true}>"New release"</button>
    }
  </header>
  <OpenReleases open={@open}/>
  if not @past.is_empty() { <PastReleases past={@past}/> }
  if @is_adding { <NewReleaseDialog on.close={@is_adding = false}/> }
}

pub view OpenReleases(open: List<OpenRelease>) {
  var only_own = false
  live listed = open.filter(release => not @only_own or release.own != 0)

  <section class="stack open-releases">
    <div class="row">
      <h2>"Open releases"</h2>
      if open.any(release => release.own is not none) {
        <label class="end">
          <input type="checkbox" checked={edit @only_own}/> "Only those that reach my clients"
        </label>
      }
    </div>
    if open.is_empty() {
      <p class="muted">"None is open."</p>
    } else if @listed.is_empty() {
      <p class="muted">"None would reach your clients."</p>
    }
    <ul class="list">
      for release in @listed {
        <li>
          <div>
            <a href="/releases/{release.id}">{release.name}</a>
            <small>
              "It would reach {release.reached.with_noun("client", "clients")}"
              match release.own {
                none => "."
                some(0) => ", none of yours."
                some(own) => {
                  ", " <a href="/releases/{release.id}?mine=true">"{own} of yours"</a> "."
                }
              }
            </small>
          </div>
          if release.planned_on is some(day) { <span class="badge">{locale.date(day)}</span> }
        </li>
      }
    </ul>
  </section>
}

view PastReleases(past: List<PastRelease>) {
  live columns = [column("name", "Release", cell_class: "wrap"), column("applied_at", "Applied")]
  live table = data_table.table(past, release => release.id, @columns)

  <section class="stack past-releases">
    <h2>"Applied releases"</h2>
    <data_table.Table table={@table} label="Applied releases">
      view cell(release, field) {
        if field == "name" {
          <a class="row-link" href="/releases/{release.id}">{release.name}</a>
        } else {
          {locale.date_time(release.applied_at)}
        }
      }
    </data_table.Table>
    <Paging table={@table}/>
  </section>
}
