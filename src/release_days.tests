// The colleagues of workdays.tests work on a release too. Each applied one is followed by another.
import calls { ExportCall, Seen }
import server/scenarios
import ../share/values { Value }
import ./actions { draft }
import ./agency { at_agency }
import ./model { Idea, Line, Person }
import ./opt_outs { Tick, Ticked }
import ./release_changes { Change }
import ./releases { ReleasePreview }
import ./rollouts
import ./workdays { Day, is_done, key, Minutes, Slot, Step }

type ReleaseStep =
  | plan(Slot?, Minutes?)
  | drop(Slot)
  | look
  | keep(Slot, Slot)
  | apply
  | look_and_apply

// A preview on someone's screen, and what the model said when it was made.
data Look { applying: ExportCall<()>, lines: List<Line>, saves: Int, edits: Int }

// `edits` counts those of every release so far, and `look` is the latest, after its release's id.
data Desk { day: Day, id: Text, ideas: List<Idea> = [], edits: Int = 0, look: (Text, Look)? = none }

test "releases agree with a plain model" (steps: [(Person, ReleaseStep, Step?); 30])
    with scenarios {
  set_time_limit(2m)
  at_agency(team => {
    var desk = Desk { day: Day(team), id: draft(team.darek, "Next", []) }
    desk.plan(:darek, none, 16)
    for (person, step, other) in steps {
      if other is some(usual) { desk.day.work(person, usual) }
      match step {
        :plan(package, minutes) => desk.plan(person, package, minutes)
        :drop(slot) => desk.drop(person, slot)
        :look => desk.look = desk.take_look()
        :keep(first, second) => desk.keep(person, [first, second])
        :apply => if copy desk.look is some((id, look)) { desk.apply(person, id, look) }
        :look_and_apply => {
          (id, look) = desk.take_look()
          desk.apply(person, id, look)
        }
      }

      desk.compare_reads()
    }
  })
}

fn Desk.plan(edit self, person: Person, package: Slot?, minutes: Minutes?) {
  (idea, proposal) = @day.propose(package, minutes)
  request = Server.releases.add_change(@id, Change { key, proposal })
  is_proper = person.is_developer() and @day.model.can_preview(idea)
  if not is_done(is_proper, () => @day.desk(person).send(request)) or @ideas.has(idea) { return }

  @edits += 1
  if @ideas.find_where(it => it.package_id == idea.package_id) is some(at) {
    @ideas[at] = idea
  } else {
    @ideas.push(idea)
  }
}

fn Desk.drop(edit self, person: Person, slot: Slot) {
  shown = @day.team.ola.send(Server.releases.one(@id)).changes.get(slot) else return
  request = Server.releases.drop_change(@id, Seen.of(shown.change))
  if not is_done(person.is_developer(), () => @day.desk(person).send(request)) { return }
  @ideas.remove(slot)
  @edits += 1
}

fn Desk.preview(self) -> ReleasePreview {
  @day.team.ola.send(Server.releases.one(@id)).preview else panic("it's open")
}

fn Desk.take_look(self) -> (Text, Look) {
  applying = Server.rollouts.apply(Seen.of(@preview().basis))
  lines = @day.model.preview_release(@ideas)
  (@id, Look { applying, lines, saves: @day.model.saves, edits: @edits })
}

// Who is reached, with which values, and who has opted out.
fn gist(lines: [Line]) -> (List<(Text, Int, Int)>, List<Text>) {
  (
    lines.filter(it => it.outcome is :reached).map(it => (it.client.id, it.before, it.after)),
    lines.filter(it => it.outcome is :opted_out).map(it => it.client.id),
  )
}

fn Desk.apply(edit self, person: Person, id: Str, look: Look) {
  model = copy @day.model
  is_proper = person.is_developer()
    and id == @id
    and (look.edits, look.saves) == (@edits, model.saves)
    and gist(look.lines) == gist(model.preview_release(@ideas))
    and @ideas.all(idea => model.can_preview(idea))
    and not model.left_to_make(@ideas).is_empty()
  if not is_done(is_proper, () => @day.desk(person).send(look.applying)) { return }

  applied = @day.team.ola.send(Server.releases.one(id)).applied else panic("it's applied")
  expect applied.clients.map(it => it.id) == gist(look.lines).0.map(it => it.0)
  @day.model = model.after_release(@ideas)
  @day.model.saves += 1
  @ideas = []
  @id = draft(@day.team.darek, "Next", [])
}

// The ticks are on the latest look, however old that is.
fn Desk.keep(edit self, person: Person, slots: [Slot]) {
  (id, look) = copy @look else @take_look()
  seen = gist(look.lines).0
  ticked = Set.of(slots.map(slot => slot % max(seen.size, 1))).filter_map(at => seen.get(at))
  now = @day.model.preview_release(@ideas).filter(line => line.outcome is :reached)
  is_proper = id == @id and not ticked.is_empty() and ticked.all(((client_id, before, _)) => {
    now.any(
      it => it.client.id == client_id and it.before == before and person.may_change(it.client)
    )
  })

  ticks = ticked.map(((client_id, before, _)) => Tick { client_id, value: :number(before) })
  request = Server.opt_outs.save(Ticked { release_id: id, key, ticks }, "Contract")
  if not is_done(is_proper, () => @day.desk(person).send(request)) { return }
  for edit client in @day.model.clients {
    if ticked.first_where(it => it.0 == client.id) is some((_, before, _)) {
      client.exception = before
    }
  }
}

fn Desk.compare_reads(self) {
  @day.compare_reads()
  lines = @day.model.preview_release(@ideas)
  expect @preview().effects.map(it => (it.client.name, it.before, it.after, it.outcome))
    == lines.map(
      it => (it.client.name, Value.number(it.before), Value.number(it.after), it.outcome)
    )

  reached = lines.filter(line => line.outcome is :reached)
  expect @day.team.ola.send(Server.releases.open()).map(it => (it.reached, it.own))
    == [(reached.size, some(reached.count(line => line.client.manager == Person.ola)))]
}
