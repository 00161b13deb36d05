// A plain model of NOTES.md, for one setting. It shares no logic with the server.
import ../share/layers { Source }
import ./proposals { Outcome }

pub type Person = admin | darek | ola | piotr

pub data ModelSetting { default: Int, most: Int }

pub data ModelClient {
  id: Text,
  name: Text,
  manager: Person?,
  package_id: Text?,
  exception: Int? = none,
}

// `packages` has each one's value, by id. `saves` counts whatever spoils every preview.
pub data Model {
  setting: ModelSetting?,
  packages: Map<Text, Int?>,
  clients: List<ModelClient>,
  saves: Int = 0,
}

// With no package it's a default, which always has a value.
pub data Idea { package_id: Text?, value: Int? }

// What a preview shows of one client.
pub data Line { client: ModelClient, before: Int, after: Int, outcome: Outcome }

// What a preview of removing the setting, or of adding it again, says that everyone has now.
pub data Stakes { clients: List<Stake>, packages: List<(Text, Int)> }

// `package_id` is only there if the value comes from it.
pub data Stake { id: Text, name: Text, value: Int?, source: Source?, package_id: Text? }

// The packages that a list of leftovers has, and how many more clients would follow the default.
pub data Clutter { package_ids: List<Text>, followers: Int }

pub fn Person.is_developer(self) -> Bool { self is :admin | :darek }

pub fn Person.is_manager(self) -> Bool { self is :ola | :piotr }

pub fn Person.may_change(self, client: ModelClient) -> Bool {
  self is :admin or client.manager == self
}

pub fn Model.final_value(self, client: ModelClient) -> (Int, Source) {
  if client.exception is some(own) { return (own, :exception) }
  if client.package_id is some(id) and @packages.get(id) is some(some(varied)) {
    return (varied, :package)
  }

  (@setting?.default else panic("there's no setting"), :default)
}

pub fn Model.allows(self, value: Int?) -> Bool {
  @setting is some(setting) and (value else setting.default) <= setting.most
}

pub fn Model.has_package(self, id: Text?) -> Bool {
  if id is some(chosen) { @packages.has(chosen) } else { true }
}

pub fn Model.values_in_use(self) -> List<Int> {
  all = @packages.values() + @clients.map(client => client.exception) + [@setting?.default]
  all.filter_map(value => value)
}

pub fn Model.is_name_free(self, name: Str, own_id: Str = "") -> Bool {
  @clients.all(other => other.id == own_id or not other.name.equals_no_case_ascii(name))
}

pub fn Model.can_preview(self, idea: Idea) -> Bool {
  @allows(idea.value) and @has_package(idea.package_id)
}

pub fn Model.after(self, idea: Idea) -> Model {
  var later = copy self
  if idea.package_id is some(id) {
    later.packages[id] = idea.value
  } else if edit later.setting is some(setting) {
    setting.default = idea.value else panic("a default has a value")
  }

  later
}

pub fn Model.preview(self, idea: Idea) -> List<Line> {
  later = @after(idea)
  concerned = @clients.filter(it => idea.package_id is none or it.package_id == idea.package_id)
  concerned.map(client => {
    ((before, source), (after, _)) = (@final_value(client), later.final_value(client))
    outcome: Outcome = match source {
      _ if before != after => :reached
      :exception => :opted_out
      :package if idea.package_id is none => :held_by_package
      else => :unchanged
    }

    Line { client, before, after, outcome }
  })
}

// The changes of a release that can be made, and aren't true already.
pub fn Model.left_to_make(self, ideas: [Idea]) -> List<Idea> {
  ideas.filter(idea => @can_preview(idea) and @after(idea) != self)
}

pub fn Model.after_release(self, ideas: [Idea]) -> Model {
  var later = copy self
  for idea in @left_to_make(ideas) { later = later.after(idea) }
  later
}

pub fn Model.preview_release(self, ideas: [Idea]) -> List<Line> {
  (made, later) = (@left_to_make(ideas), @after_release(ideas))
  has_default = made.any(idea => idea.package_id is none)
  concerned =
    @clients.filter(it => has_default or made.any(idea => idea.package_id == it.package_id))
  concerned.map(client => {
    ((before, _), (after, source)) = (@final_value(client), later.final_value(client))
    outcome: Outcome = match source {
      _ if before != after => :reached
      :exception => :opted_out
      :package if has_default => :held_by_package
      else => :unchanged
    }

    Line { client, before, after, outcome }
  })
}

pub fn Model.stakes(self) -> Stakes {
  clients = @clients.map(client => {
    has = if @setting is none { none } else { some(@final_value(client)) }
    (value, source) = (has.map(it => it.0), has.map(it => it.1))
    package_id = if source is some(:package) { client.package_id } else { none }
    Stake { id: client.id, name: client.name, value, source, package_id }
  })

  packages = @packages.keys().filter_map(id => (id, try try @packages.get(id)))
  Stakes { clients, packages }
}

pub fn Model.without_leftovers(self) -> Model {
  var later = copy self
  for id, value in @packages {
    if value == @setting?.default { later.packages[id] = none }
  }

  later
}

pub fn Model.clutter(self) -> Clutter {
  later = @without_leftovers()
  package_ids = @packages.keys().filter(id => later.packages.get(id) != @packages.get(id))
  Clutter { package_ids: package_ids.sorted(), followers: later.followers() - @followers() }
}

fn Model.followers(self) -> Int {
  if @setting is none { 0 } else { @clients.count(client => @final_value(client).1 is :default) }
}
