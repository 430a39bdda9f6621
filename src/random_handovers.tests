// Four people try things at random, allowed or not, and often on offers that are long closed,
// while the days go by. After each step, the server has to agree with model.tests.
import calls { Edit }
import server/scenarios { wait }
import ./colleagues
import ./history { ShownEvent }
import ./holdings { Holdings }
import ./items
import ./leavers { Leaver }
import ./main { play }
import ./model { Line, Model, Step, admin, item_count, the_office }
import ./offers
import ./office { Worker, hire, march, signed_in, the_admin }
import ./people
import ./random_steps { plan, seed_count }
import ./shown { ShownOffer, Who }
import ./state { Details, WorkingDay }

const names: List<Text> = ["Admin", "Ann", "Bo", "Meg"]

data Scene {
  workers: List<Worker>,
  item_ids: List<Text>,
  shown_offers: List<ShownOffer> = [],
  model: Model = Model(),
}

fn date(day: Int) -> WorkingDay { march(1).plus_days(day) else panic("a scene is short") }

// An item's tag is its position, and its name says how often it has been edited.
fn details(item: Int, edit_count: Int) -> Details {
  Details { tag: "{item}", name: "{edit_count}" }
}

fn edit_count_in(shown: Details) -> Int { shown.name.to_int() else panic("a name is a count") }

test "the server agrees with a plain model" with scenarios {
  set_time_limit(5m)
  seed = each(0..seed_count)
  play(() => {
    workers: List<Worker> = [the_admin(), hire(names[1]), hire(names[2]), hire(names[3], :manager)]
    item_ids = List.filled_by(item_count, item => workers[admin].buy("{item}", "0"))
    var scene = Scene { workers, item_ids }
    for steps in plan(seed) {
      for step in steps {
        scene.apply(step)
        scene.compare()
      }

      wait(24h)
      scene.model.today += 1
      scene.compare()
    }

    scene.compare_item_histories()
    expect scene.model.offers.size >= 15
  })
}

// ## Taking a step

// A refusal mustn't be an error of the server's.
fn Scene.apply(edit self, step: Step) {
  var was_allowed = true
  @send(step) catch refusal {
    was_allowed = false
    if @model.people[step.actor].is_disabled {
      expect refusal.kind is :signed_out
    } else {
      expect refusal.kind is :invalid | :forbidden | :not_found
    }
  }

  is_allowed = @model.apply(step)
  expect was_allowed == is_allowed
}

fn Scene.send(edit self, step: Step) {
  (actor, person) = (copy @workers[step.actor], copy @workers[step.person])
  (client, item_id) = (actor.client, copy @item_ids[step.item])
  old_date = date(@model.people[step.person].last_day else 0)
  match step.move {
    :pass_on => @shown_offers.push(actor.pass_on(item_id, person))
    :give_back => @shown_offers.push(actor.give_back(item_id))
    :issue => @shown_offers.push(actor.issue(item_id, person))
    :import_row => {
      edit_count = @model.items[step.item].edit_count
      actor.import_rows("{step.item},{edit_count},{names[step.person]}@example.com")
      @shown_offers.push(
        client.send(Server.items.one(item_id)).item.offer else panic("it's issued")
      )
    }
    :accept => actor.accept(@as_shown_today(step.offer))
    :accept_together => actor.accept_together(step.ticked().map(offer => @as_shown_today(offer)))
    :decline => actor.decline(@shown_offers[step.offer])
    :withdraw => actor.withdraw(@shown_offers[step.offer])
    :remind => client.send(Server.offers.remind(@shown_offers[step.offer].id))
    :edit_details => {
      count = @model.items[step.item].edit_count
      change = Edit.of(details(step.item, count), details(step.item, count + 1))
      _ = client.send(Server.items.update(item_id, change))
    }
    :take_back => client.send(Server.items.take_back(@workers[admin].look_at(item_id), "Found"))
    :retire => client.send(Server.items.retire(@workers[admin].look_at(item_id), "Lost"))
    :restore => client.send(Server.items.restore(@workers[admin].look_at(item_id)))
    :add_last_day => actor.set_last_day(person, date(step.day))
    :change_last_day => actor.move_last_day(person, old_date, date(step.day))
    :remove_last_day => actor.remove_last_day(person, old_date)
    :disable => actor.disable(person.id)
    :enable => {
      actor.enable(person.id)
      if @model.people[step.person].is_disabled {
        @workers[step.person].client = signed_in(names[step.person])
      }
    }
  }
}

fn Scene.as_shown_today(self, offer: Int) -> ShownOffer {
  item = @model.offers[offer].item
  ShownOffer { ..@shown_offers[offer], details: details(item, @model.items[item].edit_count) }
}

// ## Comparing every list

fn Scene.compare(self) {
  @compare_register()
  client = @workers[admin].client
  expect client.send(Server.offers.all_open()).map(offer => offer.id) == @open_ids(_ => true)

  listed = client.send(Server.leavers.list())
  expect listed.map(leaver => leaver.last_day)
    == @model.people.filter_map(person => person.last_day).sorted().map(date)
  for person, worker in @workers {
    @compare_leaver(person, listed.first_where(leaver => leaver.id == worker.id))
    @compare_record(person, client.send(Server.people.one(worker.id)))
    if not @model.people[person].is_disabled { @compare_own_screen(person) }
  }
}

fn Scene.compare_register(self) {
  register = @workers[admin].client.send(Server.items.list())
  expect register.map(item => item.id) == @item_ids
  for position, item in register {
    expect model.Item {
      holder: @party(item.holder),
      is_retired: item.is_retired,
      edit_count: edit_count_in(item.details),
    } == @model.items[position]

    expect item.offer?.id == @open_ids(offer => offer.item == position).first()
  }
}

fn Scene.compare_item_histories(self) {
  for item, id in @item_ids {
    events = @workers[admin].client.send(Server.items.one(id)).events
    expect @lines(events) == @model.history.filter(line => line.item == item)
  }
}

fn Scene.compare_record(self, person: Int, record: people.PersonRecord) {
  @compare_holdings(person, record.holdings)
  @compare_leaver(person, record.leaving)
  @compare_history(person, record.events)
  expect record.person.is_disabled == @model.people[person].is_disabled
  expect record.person.has_left == @model.has_left(person)
  expect record.person.held_count == record.holdings.items.size
  expect record.person.incoming_count == record.holdings.incoming.size
}

fn Scene.compare_own_screen(self, person: Int) {
  client = @workers[person].client
  @compare_holdings(person, client.send(Server.holdings.mine()))
  @compare_leaver(person, client.send(Server.leavers.mine()))
  @compare_history(person, client.send(Server.history.mine()))
  expect client.send(Server.offers.waiting()) == offers.Waiting {
    for_me: @open_ids(offer => offer.receiver == person).size,
    for_office: @open_ids(
      offer => offer.receiver == the_office and @model.may_settle(person, offer.giver)
    ).size,
  }

  receivers = client.send(Server.colleagues.list())
  for other, worker in @workers {
    receiver = receivers.first_where(colleague => colleague.id == worker.id)
    expect (receiver is not none) == @model.can_be_offered(other)
    if receiver is some(listed) {
      expect listed.leaving_on == @model.leaving_on(person, other).map(date)
    }
  }
}

fn Scene.compare_holdings(self, person: Int, lists: Holdings) {
  var held = List<Text>()
  for item, id in @item_ids {
    if @model.items[item].holder == person { held.push(id) }
  }

  expect lists.items.map(item => item.id) == held
  expect lists.incoming.map(offer => offer.id) == @open_ids(offer => offer.receiver == person)
  expect lists.outgoing.map(offer => offer.id) == @open_ids(offer => offer.giver == person)
}

fn Scene.compare_leaver(self, person: Int, leaving: Leaver?) {
  expect leaving?.last_day == @model.people[person].last_day.map(date)
  leaver = leaving else return
  @compare_holdings(person, leaver.holdings)
  expect leaver.has_left == @model.has_left(person)

  holds_nothing = @model.items.all(item => item.holder != person)
  open = @open_ids(offer => offer.giver == person or offer.receiver == person)
  expect leaver.is_cleared == (holds_nothing and open.is_empty())
}

fn Scene.compare_history(self, person: Int, events: [ShownEvent]) {
  var expected = @model.history.filter(line => line.giver == person or line.receiver == person)
  expected.truncate(20)
  expect @lines(events) == expected
}

// The ids of the model's open offers that match, oldest first.
fn Scene.open_ids(self, matches: fn(model.Offer) -> Bool) -> List<Text> {
  var ids = List<Text>()
  for position, offer in @model.offers {
    if offer.is_open and matches(offer) { ids.push(@shown_offers[position].id) }
  }

  ids
}

fn Scene.lines(self, events: [ShownEvent]) -> List<Line> {
  events.map(event => Line {
    kind: event.kind.name,
    actor: @party(event.actor),
    item: event.details.tag.to_int() else panic("an item's tag is its position"),
    edit_count: edit_count_in(event.details),
    giver: @party(event.giver),
    receiver: @party(event.receiver),
  })
}

fn Scene.party(self, who: Who) -> Int {
  id = who.id else return the_office
  @workers.find_where(worker => worker.id == id) else panic("nobody else works here")
}
