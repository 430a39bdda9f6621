// A plain model of SPEC.md and NOTES.md, which shares no code with the server.
// random_handovers.tests compares the two.

// People and items go by their positions. The first person is the manager.
pub const manager = 0
pub const person_count = 3
pub const the_office = 3
pub const item_count = 2

pub type Move =
  | pass_on
  | give_back
  | issue
  | accept
  | decline
  | withdraw
  | remind
  | take_back
  | retire
  | restore
  | add_last_day
  | change_last_day
  | remove_last_day
  | disable
  | enable

// A move uses only the fields that it needs. Days are counted from the start of the scene.
pub data Step { move: Move, actor: Int, item: Int, person: Int, offer: Int, day: Int }

pub data Person { last_day: Int? = none, is_disabled: Bool = false }
pub data Item { holder: Int = the_office, is_retired: Bool = false }
pub data Offer { item: Int, giver: Int, receiver: Int, mailed_on: Int, is_open: Bool = true }
pub data Line { kind: Text, actor: Int, item: Int, giver: Int, receiver: Int }

pub data Model {
  today: Int = 0,
  people: List<Person> = List.filled(person_count, Person {}),
  items: List<Item> = List.filled(item_count, Item {}),
  offers: List<Offer> = [],
  history: List<Line> = [],  // newest first
}

pub fn Model.new() -> Model {
  var model = Model {}
  for item in 0..item_count {
    model.record("listed", manager, item, the_office, the_office)
  }

  model
}

pub fn Model.has_left(self, party: Int) -> Bool {
  party != the_office and @people[party].last_day is some(day) and day < @today
}

pub fn Model.can_be_offered(self, party: Int) -> Bool {
  party == the_office or not (@has_left(party) or @people[party].is_disabled)
}

// Returns whether the step is allowed.
pub fn Model.apply(edit self, step: Step) -> Bool {
  Step { move, actor, item, person, day, .. } = step
  if @people[actor].is_disabled { return false }

  (is_manager, is_leaving) = (actor == manager, @people[person].last_day is not none)
  match move {
    :pass_on => @open(actor, item, actor, person)
    :give_back => @open(actor, item, actor, the_office)
    :issue => is_manager and @open(actor, item, the_office, person)
    :accept => @is_receiver(step) and @accept(actor, step.offer)
    :decline => @is_receiver(step) and @close("declined", actor, step.offer)
    :withdraw => @may_withdraw(step) and @close("withdrawn", actor, step.offer)
    :remind => @may_withdraw(step) and @remind(step.offer)
    :take_back => is_manager and @items[item].holder != the_office and @call_in(item, false)
    :retire => is_manager and not @items[item].is_retired and @call_in(item, true)
    :restore => is_manager and @restore(item)
    :add_last_day => is_manager and not is_leaving and @set_last_day(person, day)
    :change_last_day => is_manager and is_leaving and @set_last_day(person, day)
    :remove_last_day => is_manager and is_leaving and @set_last_day(person, none)
    :disable | :enable => is_manager and person != actor and @set_disabled(person, move == :disable)
  }
}

fn Model.is_receiver(self, step: Step) -> Bool {
  receiver = @offers[step.offer].receiver
  step.actor == if receiver == the_office { manager } else { receiver }
}

fn Model.may_withdraw(self, step: Step) -> Bool {
  step.actor == @offers[step.offer].giver or step.actor == manager
}

fn Model.open(edit self, actor: Int, item: Int, giver: Int, receiver: Int) -> Bool {
  if @items[item].holder != giver or @items[item].is_retired { return false }
  if giver == receiver or not @can_be_offered(receiver) { return false }
  if @offers.any(offer => offer.is_open and offer.item == item) { return false }
  @offers.push(Offer { item, giver, receiver, mailed_on: @today })
  @record("offered", actor, item, giver, receiver)
  true
}

fn Model.close(edit self, outcome: Str, actor: Int, position: Int) -> Bool {
  offer = copy @offers[position]
  if not offer.is_open { return false }
  @offers[position].is_open = false
  @record(outcome, actor, offer.item, offer.giver, offer.receiver)
  true
}

fn Model.accept(edit self, actor: Int, position: Int) -> Bool {
  offer = copy @offers[position]
  if @has_left(offer.receiver) or not @close("accepted", actor, position) { return false }
  @items[offer.item].holder = offer.receiver
  true
}

fn Model.remind(edit self, position: Int) -> Bool {
  offer = copy @offers[position]
  if not offer.is_open or offer.mailed_on == @today { return false }
  if offer.receiver == the_office or not @can_be_offered(offer.receiver) { return false }
  @offers[position].mailed_on = @today
  true
}

fn Model.call_in(edit self, item: Int, is_retired: Bool) -> Bool {
  if @offers.find_where(offer => offer.is_open and offer.item == item) is some(position) {
    _ = @close("withdrawn", manager, position)
  }

  holder = @items[item].holder
  @record(if is_retired { "retired" } else { "taken_back" }, manager, item, holder, the_office)
  @items[item] = Item { is_retired }
  true
}

fn Model.restore(edit self, item: Int) -> Bool {
  if not @items[item].is_retired { return false }
  @items[item] = Item {}
  @record("restored", manager, item, the_office, the_office)
  true
}

fn Model.set_last_day(edit self, person: Int, day: Int?) -> Bool {
  @people[person].last_day = day
  true
}

fn Model.set_disabled(edit self, person: Int, is_disabled: Bool) -> Bool {
  @people[person].is_disabled = is_disabled
  true
}

fn Model.record(edit self, kind: Str, actor: Int, item: Int, giver: Int, receiver: Int) {
  @history.insert(0, Line { kind, actor, item, giver, receiver })
}
