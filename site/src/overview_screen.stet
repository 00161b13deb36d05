// The first screen, which has whatever may need someone's attention.
import locale
import time
import ../../src/account { Me }
import ../../src/calendar
import ../../src/clients { ShownClient }
import ../../src/final_values
import ../../src/history
import ../../src/people
import ../../src/releases
import ../../src/sample
import ../../src/settings { ListedSetting }
import ./history_views { Entries }
import ./layout { Shell }
import ./releases_screen { OpenReleases }
import ./tally_views { Legend, TallyBar }
import ./value_views { ValueText }

view OverviewScreen() at "/" in Shell {
  live me = await Server.account.me()
  live all_settings = await Server.settings.list()
  live all_clients = await Server.clients.list()
  live open = await Server.releases.open()
  live today = await Server.calendar.today()
  live latest = await Server.history.page(:everything, "")

  <title>"Overview"</title>
  <header><h1>"Overview"</h1></header>
  if @all_settings.is_empty() and @all_clients.is_empty() and @open.is_empty() {
    <FirstSteps me={@me}/>
    return
  }
  <dl class="stats">
    <div><dt>"Clients"</dt><dd>"{@all_clients.size}"</dd></div>
    <div><dt>"Settings"</dt><dd>"{@all_settings.size}"</dd></div>
    <div><dt>"Exceptions"</dt><dd>"{@all_clients.sum(client => client.exception_count)}"</dd></div>
  </dl>
  <div class="overview">
    <div class="stack">
      if not @open.is_empty() { <OpenReleases open={@open}/> }
      if @me.role is :manager {
        <OwnClients own={@all_clients.filter(client => client.may_change)}/>
      }
      <Overridden found={@all_settings.filter(setting => setting.tally.is_mostly_overridden)}/>
      <DueReviews today={@today}/>
      if @me.allowed.has(:administer) { <Unmanaged all_clients={@all_clients}/> }
    </div>
    <section class="stack">
      <h2>"Latest changes"</h2>
      <Entries entries={@latest.entries[..min(5, @latest.entries.size)]}/>
    </section>
  </div>
}

view FirstSteps(me: Me) {
  <div class="empty">
    <h2>"The register is empty"</h2>
    <p>
      "Developers add the app's settings and packages. Account managers then add their clients."
    </p>
    <div class="row">
      if me.allowed.has(:change_settings) {
        <a class="button primary" href="/settings">"Start with the settings"</a>
      } else {
        <a class="button primary" href="/clients">"Start with your clients"</a>
      }
      if me.allowed.has(:administer) {
        <button on.click={await Server.sample.load()}>"Load a sample agency"</button>
      }
    </div>
  </div>
}

view Overridden(found: List<ListedSetting>) {
  <section class="stack overridden">
    <div class="row">
      <h2>"Defaults that most clients override"</h2>
      if not found.is_empty() { <span class="end"><Legend/></span> }
    </div>
    if found.is_empty() {
      <p class="muted">"None. Every default reaches at least half of the clients."</p>
    }
    for setting in found.sorted_by(it => -it.tally.overriding) key setting.key {
      <article class="card stack">
        <div class="row">
          <h3><a href="/settings/{setting.key}">{setting.title}</a></h3>
          <span class="end">
            "{setting.tally.overriding} of {setting.tally.clients} override it"
          </span>
        </div>
        <TallyBar tally={setting.tally}/>
        <div class="row">
          <p>
            "The default is " <strong><ValueText value={setting.default}/></strong>
            if setting.favorite is some(favorite) {
              ", but " <strong><ValueText value={favorite.value}/></strong>
              " is used by {favorite.clients.with_noun("client", "clients")}"
            }
            "."
          </p>
          if setting.favorite is some(favorite) {
            <a
              class="button small end"
              href="/settings/{setting.key}/default?to={favorite.value.written()}"
            >
              "Preview that as the default"
            </a>
          }
        </div>
      </article>
    }
  </section>
}

view DueReviews(today: time.Date) {
  live found = Server.final_values.due_for_review(today)

  if @found.failure is some(refusal) { <p class="alert danger">{refusal.message}</p> }

  due = @found else return

  <section class="stack due">
    <h2>"Exceptions due for review"</h2>
    if due.total == 0 { <p class="muted">"None is due."</p> }
    <ul class="list">
      for row in due.oldest key (row.client.id, row.key) {
        terms = row.exception?.terms else continue
        <li>
          <div>
            <p>
              <a href="/clients/{row.client.id}">{row.client.name}</a>
              ": {row.title} is " <strong><ValueText value={row.layers.value()}/></strong>
            </p>
            <small>{terms.reason}</small>
          </div>
          if terms.review_on is some(day) { <span class="badge danger">{locale.date(day)}</span> }
        </li>
      }
    </ul>
    if due.total > due.oldest.size {
      <p class="muted">"These are the oldest {due.oldest.size} of {due.total.with_commas()}."</p>
    }
  </section>
}

view OwnClients(own: List<ShownClient>) {
  <section class="stack own">
    <h2>"Your clients"</h2>
    if own.is_empty() { <p class="muted">"You have none yet."</p> }
    <ClientLinks listed={own}/>
  </section>
}

// This includes the clients of someone who has been disabled, or given another role.
view Unmanaged(all_clients: List<ShownClient>) {
  live managers = Server.people.managers()

  able = @managers else return
  unmanaged =
    all_clients.filter(client => not able.any(manager => manager.id == client.manager?.id))

  if unmanaged.is_empty() { return }
  <section class="stack unmanaged">
    <h2>"Clients that need an account manager"</h2>
    <ClientLinks listed={unmanaged}/>
  </section>
}

view ClientLinks(listed: List<ShownClient>) {
  <div class="row">
    for client in listed {
      <a class="button small" href="/clients/{client.id}">{client.name}</a>
    }
  </div>
}
