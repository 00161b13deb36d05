// Four colleagues take generated steps. The server has to accept just those that the model does,
// and then show the same values everywhere.
import calls { CallError, Edit, ExportCall, Seen }
import json
import extra/data_table
import server/scenarios { TestClient }
import ../share/values { Kind, Range, Value }
import ./account
import ./actions { except, hand_over, move, remove_package }
import ./agency { Agency, at_agency }
import ./build_file
import ./clients
import ./exceptions
import ./final_values
import ./leftovers
import ./matrix
import ./model { Clutter, Idea, Line, Model, ModelClient, ModelSetting, Person, Stakes }
import ./moves
import ./packages { PackageDetails }
import ./previews { Preview }
import ./proposals { PackageValue, Proposal }
import ./reads { entries_of, final_value }
import ./register { Name }
import ./setting_removals
import ./settings { Details, NewSetting }
import ./used_keys

// Few of each, so that values often tie and steps often meet. The timeout starts at 15.
pub type Minutes = Int where 14 <= it <= 16
pub type Slot = Int where 0 <= it <= 3

pub const key = "timeout"
const names: [Name] = ["Apteka", "ZOO", "Hotel", "hotel"]

pub type SettingStep =
  | preview(Slot?, Minutes?)
  | save
  | preview_and_save(Slot?, Minutes?)
  | narrow(Minutes)
  | preview_removal_or_return(Minutes)
  | save_removal_or_return
  | remove_or_add(Minutes)
  | add_package
  | remove_package(Slot)
  | list_leftovers(Slot)
  | clear_leftovers
  | list_and_clear(Slot)

pub type ClientStep =
  | except(Minutes)
  | drop_exception
  | move(Slot?)
  | rename(Slot)
  | hand_over(Person?)
  | remove

pub type Step = setting(SettingStep) | client(Slot, ClientStep) | add_client(Slot, Slot?)

// A preview on someone's screen, and what the model said when it was made.
pub data OpenPreview { preview: Preview, idea: Idea, lines: List<Line>, saves: Int }

// The same for removing the setting, or for adding it again as `after`.
pub data OpenTurnover { request: ExportCall<()>, after: ModelSetting?, list: Stakes, saves: Int }

// The same for clearing the setting's leftovers.
pub data OpenClearing { request: ExportCall<()>, list: Clutter, saves: Int }

// `package_ids` has the removed ones too.
pub data Day {
  team: Agency,
  model: Model,
  package_ids: List<Text>,
  open: OpenPreview? = none,
  turnover: OpenTurnover? = none,
  clearing: OpenClearing? = none,
}

test "the server agrees with a plain model" (steps: [(Person, Step); 40]) with scenarios {
  set_time_limit(2m)
  at_agency(team => {
    var day = Day(team)
    for (person, step) in steps {
      day.work(person, step)
      day.compare_reads()
    }
  })
}

pub fn Day.new(team: Agency) -> Day {
  var model = Model {
    setting: ModelSetting { default: 15, most: 120 },
    packages: Map(),
    clients: [
      ModelClient { id: team.apteka, name: "Apteka", manager: Person.ola, package_id: team.pro },
      ModelClient { id: team.bistro, name: "Bistro", manager: Person.ola, package_id: none },
      ModelClient { id: team.kino, name: "Kino", manager: Person.piotr, package_id: team.pro },
      ModelClient { id: team.zoo, name: "Zoo", manager: Person.piotr, package_id: none },
    ],
  }

  model.packages[team.pro] = none
  Day { team, model, package_ids: [team.pro] }
}

pub fn Day.work(edit self, person: Person, step: Step) {
  match step {
    :setting(inner) => @work_on_setting(person, inner)
    :client(slot, inner) => @work_on_client(person, slot, inner)
    :add_client(name, package) => @add_client(person, names[name], @package_id(package))
  }
}

pub fn Day.desk(self, person: Person) -> TestClient {
  match person {
    :admin => @team.admin
    :darek => @team.darek
    :ola => @team.ola
    :piotr => @team.piotr
  }
}

fn Day.package_id(self, slot: Slot?) -> Text? { @package_ids[(try slot) % @package_ids.size] }

// Expects the requests to be accepted if they're proper, and otherwise refused with a reason.
pub fn is_done(is_proper: Bool, requests: fn() fails CallError) -> Bool {
  requests() catch refusal {
    expect not is_proper and refusal.kind is :invalid | :forbidden | :not_found
    return false
  }

  expect is_proper
  true
}

fn Day.work_on_setting(edit self, person: Person, step: SettingStep) {
  (desk, may) = (@desk(person), person.is_developer())
  match step {
    :preview(package, value) => @open = @preview(desk, package, value)
    :save => if copy @open is some(open) { @save(person, open) }
    :preview_and_save(package, value) => {
      if @preview(desk, package, value) is some(open) { @save(person, open) }
    }
    :narrow(most) => {
      fits = @model.setting is not none and @model.values_in_use().all(value => value <= most)
      is_narrowed = is_done(may and fits, () => {
        details = desk.send(Server.settings.one(key)).details
        narrower = Details { ..details, kind: up_to(most) }
        _ = desk.send(Server.settings.update(key, Edit.of(details, narrower)))
      })

      if not is_narrowed or @model.setting?.most == most { return }
      if edit @model.setting is some(setting) { setting.most = most }
      @model.saves += 1
    }
    :preview_removal_or_return(default) => @turnover = @preview_turnover(desk, default)
    :save_removal_or_return => if copy @turnover is some(open) { @save_turnover(person, open) }
    :remove_or_add(default) => @save_turnover(person, @preview_turnover(desk, default))
    :add_package => _ = is_done(may, () => {
      id = desk.send(Server.packages.add(PackageDetails { name: "Plan {@package_ids.size}" }))
      @model.packages[id] = none
      @package_ids.push(id)
    })
    :remove_package(slot) => {
      id = @package_id(slot) else panic("each slot has one")
      is_unused = @model.has_package(id) and @model.clients.all(client => client.package_id != id)
      _ = is_done(may and is_unused, () => {
        desk.send(Server.packages.remove(Seen.of(desk.send(Server.packages.one(id)))))
        _ = @model.packages.swap_remove(id)
      })
    }
    :list_leftovers(package) => @clearing = @list_leftovers(person, package)
    :clear_leftovers => if copy @clearing is some(open) { @clear(person, open) }
    :list_and_clear(package) => {
      if @list_leftovers(person, package) is some(open) { @clear(person, open) }
    }
  }
}

fn up_to(most: Minutes) -> Kind { :number(Range { least: 1, most }) }

pub fn Day.propose(self, package: Slot?, minutes: Minutes?) -> (Idea, Proposal) {
  value: Int? = if package is none { minutes else 15 } else { minutes }
  idea = Idea { package_id: @package_id(package), value }
  proposal: Proposal = if idea.package_id is some(package_id) {
    :package(PackageValue { package_id, value: minutes.map(number => Value.number(number)) })
  } else {
    :default(:number(minutes else 15))
  }

  (idea, proposal)
}

fn Day.preview(self, desk: TestClient, package: Slot?, minutes: Minutes?) -> OpenPreview? {
  (idea, proposal) = @propose(package, minutes)
  var shown: Preview? = none
  _ = is_done(@model.can_preview(idea), () => {
    shown = desk.send(Server.previews.of(key, proposal))
  })

  (preview, lines) = (try shown, @model.preview(idea))
  expect preview.effects.map(it => (it.client.name, it.before, it.after, it.outcome)) == lines.map(
    it => (it.client.name, Value.number(it.before), Value.number(it.after), it.outcome)
  )
  OpenPreview { preview, idea, lines, saves: @model.saves }
}

fn Day.save(edit self, person: Person, open: OpenPreview) {
  desk = @desk(person)
  is_proper = person.is_developer()
    and open.saves == @model.saves
    and @model.can_preview(open.idea)
    and @model.preview(open.idea) == open.lines
    and @model.after(open.idea) != @model
  if not is_done(is_proper, () => desk.send(Server.previews.save(Seen.of(open.preview)))) { return }

  @model = @model.after(open.idea)
  @model.saves += 1
  recorded = entries_of(desk, :setting(key))[0].event.reached
  expect recorded.map(reached => reached.map(client => client.id))
    == open.lines.filter(line => line.before != line.after).map(line => line.client.id)
}

fn Day.preview_turnover(self, desk: TestClient, default: Minutes) -> OpenTurnover {
  if @model.setting is none {
    details = Details { title: "Timeout", kind: up_to(16) }
    shown = desk.send(Server.used_keys.preview(NewSetting { key, details, default: "{default}" }))
    expect shown.clients.map(it => (it.client.name, it.value))
      == @model.clients.map(it => (it.name, Value.number(default)))

    (request, after) = (Server.used_keys.save(Seen.of(shown)), ModelSetting { default, most: 16 })
    return OpenTurnover { request, after, list: @model.stakes(), saves: @model.saves }
  }

  (shown, list) = (desk.send(Server.setting_removals.preview(key)), @model.stakes())
  expect shown.clients.map(it => (it.client.name, it.value.written(), some(it.source)))
    == list.clients.map(it => (it.name, Text("{it.value else 0}"), it.source))
  expect shown.packages.map(it => (it.package.id, it.value.written()))
    == list.packages.map(((id, value)) => (id, Text("{value}")))

  request = Server.setting_removals.save(Seen.of(shown))
  OpenTurnover { request, after: none, list, saves: @model.saves }
}

fn Day.save_turnover(edit self, person: Person, open: OpenTurnover) {
  desk = @desk(person)
  is_proper = person.is_developer()
    and open.saves == @model.saves
    and open.list == @model.stakes()
    and @model.clients.all(client => client.exception is none)
  if not is_done(is_proper, () => desk.send(open.request)) { return }

  @model.setting = open.after
  @model.saves += 1
  for id in @model.packages.keys() { @model.packages[id] = none }

  latest = entries_of(desk, :setting(key))[0]
  for client in @model.clients { expect entries_of(desk, :client(client.id))[0] == latest }
}

// Leftovers seldom come about by chance, so this first tries to give a package the default.
fn Day.list_leftovers(edit self, person: Person, package: Slot) -> OpenClearing? {
  default = Minutes.of((try @model.setting).default)
  @work_on_setting(person, :preview_and_save(package, default))

  (shown, list) = (@desk(person).send(Server.leftovers.preview(key)), @model.clutter())
  expect shown.packages.map(it => it.id).sorted() == list.package_ids
  expect shown.followers == list.followers
  OpenClearing { request: Server.leftovers.clear(Seen.of(shown)), list, saves: @model.saves }
}

fn Day.clear(edit self, person: Person, open: OpenClearing) {
  desk = @desk(person)
  is_proper = person.is_developer()
    and open.saves == @model.saves
    and open.list == @model.clutter()
    and not open.list.package_ids.is_empty()
  if not is_done(is_proper, () => desk.send(open.request)) { return }

  later = @model.without_leftovers()
  expect @model.clients.all(client => later.final_value(client).0 == @model.final_value(client).0)
  @model = later
  @model.saves += 1
}

fn Day.add_client(edit self, person: Person, name: Name, package_id: Text?) {
  is_proper = person is not :darek and @model.is_name_free(name) and @model.has_package(package_id)
  _ = is_done(is_proper, () => {
    id = @desk(person).send(Server.clients.add(name, package_id))
    manager: Person? = if person.is_manager() { person } else { none }
    @model.clients.push(ModelClient { id, name, manager, package_id })
  })
}

fn Day.work_on_client(edit self, person: Person, slot: Slot, step: ClientStep) {
  if @model.clients.is_empty() { return }
  at = @model.clients.size - 1 - slot % @model.clients.size
  var client = @model.clients[at]
  (desk, id, may) = (@desk(person), copy client.id, person.may_change(client))
  shown = desk.send(Server.clients.one(id))
  expect shown.may_change == may

  _ = match step {
    :except(minutes) => is_done(may and @model.allows(minutes), () => {
      _ = desk.send(Server.settings.one(key))
      except(desk, id, key, "{minutes}")
      client.exception = minutes
    })
    :drop_exception => is_done(may and client.exception is not none, () => {
      _ = desk.send(Server.settings.one(key))
      desk.send(Server.exceptions.remove(Seen.of(final_value(desk, id, key))))
      client.exception = none
    })
    :move(package) => {
      to = @package_id(package)
      is_done(may and @model.has_package(to) and to != client.package_id, () => {
        desk.send(Server.moves.save(Seen.of(desk.send(Server.moves.preview(id, to)))))
        client.package_id = to
      })
    }
    :rename(name) => is_done(may and @model.is_name_free(names[name], own_id: id), () => {
      _ = desk.send(Server.clients.rename(id, Edit.of(shown.name, names[name])))
      client.name = names[name]
    })
    :hand_over(to) => is_done(person is :admin and to?.is_manager() != false, () => {
      to_id = to.map(manager => @desk(manager).send(Server.account.me()).id)
      _ = desk.send(Server.clients.hand_over(id, Edit.of(shown.manager?.id, to_id)))
      client.manager = to
    })
    :remove => {
      removal = Server.clients.remove(Seen.of(shown))
      if is_done(person is :admin, () => desk.send(removal)) { @model.clients.remove(at) }
      return
    }
  }

  @model.clients[at] = client
}

pub fn Day.compare_reads(self) {
  reader = @team.piotr
  listed = reader.send(Server.settings.list()).first_where(setting => setting.key == key)
  expect listed?.default == @model.setting.map(setting => Value.number(setting.default))
  tally = listed?.tally else return
  expect reader.send(Server.settings.one(key)).has_leftovers
    == (@model.without_leftovers() != @model)

  sorted = @model.clients.sorted_by(client => client.name.lower_ascii())
  by_setting = reader.send(Server.final_values.of_setting(key))
  matrix_rows = reader.send(Server.matrix.page(data_table.Query {})).page.rows
  expect by_setting.map(row => row.client.name) == sorted.map(client => client.name)
  expect matrix_rows.map(row => row.client.name) == sorted.map(client => client.name)
  for at, client in sorted {
    (minutes, source) = @model.final_value(client)
    expect (by_setting[at].written, by_setting[at].source) == ("{minutes}", source)
    expect final_value(reader, client.id, key) == by_setting[at]
    expect matrix_rows[at].cells[1] == matrix.Cell { value: :number(minutes), source }
    expect json.Tree.read_json(reader.send(Server.build_file.of_client(client.id)))?.json()
      == "\{\"pay.blik\":false,\"timeout\":{minutes}}"
  }

  overriding = sorted.count(client => @model.final_value(client).1 is not :default)
  expect (tally.clients, tally.overriding) == (sorted.size, overriding)
  expect tally.is_mostly_overridden == (overriding > sorted.size - overriding)
}
