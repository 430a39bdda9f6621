// A plain model of SPEC.md and NOTES.md, which shares no code with the server.
// random_handovers.tests compares the two.

// People and items go by their positions. The first person is the admin, and the last a manager.
pub const admin = 0
pub const manager = 3
pub const person_count = 4
pub const the_office = 4
pub const item_count = 2

pub type Move =
  | pass_on
  | give_back
  | issue
  | import_row
  | accept
  | accept_together
  | decline
  | withdraw
  | remind
  | edit_details
  | take_back
  | retire
  | restore
  | add_last_day
  | change_last_day
  | remove_last_day
  | disable
  | enable

// A move uses only the fields that it needs. Days are counted from the start of the scene.
pub data Step { move: Move, actor: Int, item: Int, person: Int, offer: Int, day: Int }

// To accept together, she ticks that offer and the one that was made before it.
pub fn Step.ticked(self) -> List<Int> {
  if @offer == 0 { [0] } else { [@offer - 1, @offer] }
}

pub data Person { last_day: Int? = none, is_disabled: Bool = false }
pub data Item { holder: Int = the_office, is_retired: Bool = false, edit_count: Int = 0 }
pub data Offer { item: Int, giver: Int, receiver: Int, mailed_on: Int, is_open: Bool = true }
pub data Line { kind: Text, actor: Int, item: Int, edit_count: Int, giver: Int, receiver: Int }

pub data Model {
  today: Int = 0,
  people: List<Person> = List.filled(person_count, Person {}),
  items: List<Item> = List.filled(item_count, Item {}),
  offers: List<Offer> = [],
  history: List<Line> = [],  // newest first
}

pub fn Model.new() -> Model {
  var model = Model {}
  for item in 0..item_count { model.record("listed", admin, item, the_office, the_office) }

  model
}

pub fn is_manager(person: Int) -> Bool { person == admin or person == manager }

// Whether `actor`'s role lets her enter or change `leaver`'s last day.
fn may_date(actor: Int, leaver: Int) -> Bool {
  actor == admin or (actor == manager and leaver != admin)
}

pub fn Model.has_left(self, party: Int) -> Bool {
  party != the_office and @people[party].last_day is some(day) and day < @today
}

pub fn Model.can_be_offered(self, party: Int) -> Bool {
  party == the_office or not (@has_left(party) or @people[party].is_disabled)
}

// The last day that `reader` is told of when she chooses a receiver. It's always morning here.
pub fn Model.leaving_on(self, reader: Int, person: Int) -> Int? {
  day = try @people[person].last_day
  if (is_manager(reader) or reader == person) and @today <= day < @today + 30 { day } else { none }
}

pub fn Model.has_second_manager(self, actor: Int) -> Bool {
  is_manager(actor) and @can_be_offered(if actor == admin { manager } else { admin })
}

// Whether `actor` may decide for the office about what's `owner`'s.
pub fn Model.may_settle(self, actor: Int, owner: Int) -> Bool {
  is_manager(actor) and not (owner == actor and @has_second_manager(actor))
}

// Returns whether the step is allowed.
pub fn Model.apply(edit self, step: Step) -> Bool {
  Step { move, actor, item, person, day, .. } = step
  if @people[actor].is_disabled { return false }

  Item { holder, is_retired, .. } = copy @items[item]
  is_leaving = @people[person].last_day is not none
  match move {
    :pass_on => @open(actor, item, actor, person)
    :give_back => @open(actor, item, actor, the_office)
    :issue => is_manager(actor) and @open(actor, item, the_office, person)
    :import_row => is_manager(actor) and @open(actor, item, the_office, person)
    :accept_together => @accept_together(actor, step.ticked())
    :accept => @is_receiver(step) and @accept(actor, step.offer)
    :decline => @is_receiver(step) and @close("declined", actor, step.offer)
    :withdraw => @may_withdraw(step) and @close("withdrawn", actor, step.offer)
    :remind => @may_withdraw(step) and @remind(step.offer)
    :edit_details => @may_settle(actor, holder) and @edit_details(actor, item)
    :take_back =>
      @may_settle(actor, holder) and holder != the_office and @call_in(actor, item, false)
    :retire => @may_settle(actor, holder) and not is_retired and @call_in(actor, item, true)
    :restore => is_manager(actor) and @restore(actor, item)
    :add_last_day => may_date(actor, person) and not is_leaving and @set_last_day(person, day)
    :change_last_day => may_date(actor, person)
      and @may_settle(actor, person)
      and is_leaving
      and @set_last_day(person, day)
    :remove_last_day => @may_settle(actor, person) and is_leaving and @set_last_day(person, none)
    :disable | :enable => is_manager(actor)
      and person != actor
      and person != admin
      and @set_disabled(person, move == :disable)
  }
}

fn Model.is_receiver(self, step: Step) -> Bool {
  Offer { giver, receiver, .. } = @offers[step.offer]
  if receiver == the_office { @may_settle(step.actor, giver) } else { step.actor == receiver }
}

fn Model.may_withdraw(self, step: Step) -> Bool {
  step.actor == @offers[step.offer].giver or is_manager(step.actor)
}

fn Model.open(edit self, actor: Int, item: Int, giver: Int, receiver: Int) -> Bool {
  if @items[item].holder != giver or @items[item].is_retired { return false }
  if giver == receiver or not @can_be_offered(receiver) { return false }
  if @offers.any(offer => offer.is_open and offer.item == item) { return false }
  @offers.push(Offer { item, giver, receiver, mailed_on: @today })
  @record("offered", actor, item, giver, receiver)
  true
}

fn Model.close(edit self, outcome: Str, actor: Int, position: Int) -> Bool {
  offer = copy @offers[position]
  if not offer.is_open { return false }
  @offers[position].is_open = false
  @record(outcome, actor, offer.item, offer.giver, offer.receiver)
  true
}

fn Model.accept(edit self, actor: Int, position: Int) -> Bool {
  offer = copy @offers[position]
  if @has_left(offer.receiver) or not @close("accepted", actor, position) { return false }
  @items[offer.item].holder = offer.receiver
  true
}

fn Model.accept_together(edit self, actor: Int, positions: [Int]) -> Bool {
  var trial = copy self
  for position in positions {
    if @offers[position].receiver != actor or not trial.accept(actor, position) { return false }
  }

  self = trial
  true
}

fn Model.remind(edit self, position: Int) -> Bool {
  offer = copy @offers[position]
  if not offer.is_open or offer.mailed_on == @today { return false }
  if offer.receiver == the_office or not @can_be_offered(offer.receiver) { return false }
  @offers[position].mailed_on = @today
  true
}

fn Model.edit_details(edit self, actor: Int, item: Int) -> Bool {
  @record("edited", actor, item, @items[item].holder, the_office)
  @items[item].edit_count += 1
  true
}

fn Model.call_in(edit self, actor: Int, item: Int, is_retired: Bool) -> Bool {
  if @offers.find_where(offer => offer.is_open and offer.item == item) is some(position) {
    _ = @close("withdrawn", actor, position)
  }

  holder = @items[item].holder
  @record(if is_retired { "retired" } else { "taken_back" }, actor, item, holder, the_office)
  @items[item] = Item { ..@items[item], holder: the_office, is_retired }
  true
}

fn Model.restore(edit self, actor: Int, item: Int) -> Bool {
  if not @items[item].is_retired { return false }
  @items[item].is_retired = false
  @record("restored", actor, item, the_office, the_office)
  true
}

fn Model.set_last_day(edit self, person: Int, day: Int?) -> Bool {
  @people[person].last_day = day
  true
}

fn Model.set_disabled(edit self, person: Int, is_disabled: Bool) -> Bool {
  @people[person].is_disabled = is_disabled
  true
}

fn Model.record(edit self, kind: Str, actor: Int, item: Int, giver: Int, receiver: Int) {
  edit_count = @items[item].edit_count
  @history.insert(0, Line { kind, actor, item, edit_count, giver, receiver })
}
