// Three people try things at random, allowed or not, and often on offers that are long closed.
// After each step, the server has to agree with a plain model of the brief.
import random
import server/scenarios
import ./main { play }
import ./office { Worker, hire, march, the_manager }
import ./leavers

// People and items go by their positions. The first person is the manager.
const manager = 0
const the_office = 3
const tags: List<Text> = ["LT-1", "LT-2"]

type Move = pass_on | give_back | issue | accept | decline | withdraw | take_back

data Step { move: Move, actor: Int, item: Int, receiver: Int, offer: Int }
data ModelOffer { item: Int, giver: Int, receiver: Int, is_open: Bool = true }
data Model { holders: List<Int>, offers: List<ModelOffer> }

// Returns whether the step is allowed.
fn Model.apply(edit self, step: Step) -> Bool {
  Step { move, actor, item, receiver, .. } = step
  offer = copy @offers[step.offer]
  is_receiver = offer.receiver == actor or (offer.receiver == the_office and actor == manager)
  match move {
    :pass_on => @open(item, actor, receiver)
    :give_back => @open(item, actor, the_office)
    :issue => actor == manager and @open(item, the_office, receiver)
    :decline => is_receiver and @close(step.offer)
    :withdraw => (actor == offer.giver or actor == manager) and @close(step.offer)
    :accept => is_receiver and offer.is_open and @hand_to(offer.item, offer.receiver)
    :take_back => actor == manager and @hand_to(item, the_office)
  }
}

fn Model.open(edit self, item: Int, giver: Int, receiver: Int) -> Bool {
  if @holders[item] != giver or giver == receiver { return false }
  if @offers.any(offer => offer.is_open and offer.item == item) { return false }
  @offers.push(ModelOffer { item, giver, receiver })
  true
}

fn Model.close(edit self, offer: Int) -> Bool { replace(edit @offers[offer].is_open, false) }

fn Model.hand_to(edit self, item: Int, holder: Int) -> Bool {
  if @holders[item] == holder { return false }
  @holders[item] = holder
  for edit offer in @offers {
    if offer.item == item { offer.is_open = false }
  }

  true
}

data Scene { workers: List<Worker>, item_ids: List<Text>, offer_ids: List<Text> }

fn Scene.send(edit self, step: Step) {
  (actor, receiver) = (copy @workers[step.actor], copy @workers[step.receiver])
  (item_id, offer_id) = (copy @item_ids[step.item], copy @offer_ids[step.offer])
  match step.move {
    :pass_on => @offer_ids.push(actor.pass_on(item_id, receiver))
    :give_back => @offer_ids.push(actor.give_back(item_id))
    :issue => @offer_ids.push(actor.issue(item_id, receiver))
    :accept => actor.accept(offer_id)
    :decline => actor.decline(offer_id)
    :withdraw => actor.withdraw(offer_id)
    :take_back => actor.take_back(item_id)
  }
}

// Returns whether the server allowed the step. A refusal mustn't be an error of the server's.
fn Scene.apply(edit self, step: Step) -> Bool {
  @send(step) catch refusal {
    expect refusal.kind is :invalid | :forbidden | :not_found
    return false
  }

  true
}

fn Scene.compare_with(self, model: Model) {
  leavers = @workers[manager].client.send(Server.leavers.list())
  expect leavers.map(leaver => leaver.id) == @workers.map(worker => worker.id)
  open = model.offers.filter(offer => offer.is_open)
  for person, leaver in leavers {
    held = [0, 1].filter(item => model.holders[item] == person).map(item => tags[item])
    incoming = open.filter(offer => offer.receiver == person).map(offer => tags[offer.item])
    outgoing = open.filter(offer => offer.giver == person).map(offer => tags[offer.item])
    expect leaver.holdings.items.map(item => Text(item.details.tag)) == held
    expect leaver.holdings.incoming.map(offer => Text(offer.details.tag)) == incoming
    expect leaver.holdings.outgoing.map(offer => Text(offer.details.tag)) == outgoing
    expect leaver.is_cleared == (held + incoming + outgoing).is_empty()
  }
}

test "the server agrees with a plain model" with scenarios {
  set_time_limit(3m)
  seed = each(0..8)
  play(() => {
    workers: List<Worker> = [the_manager(), hire("Ann"), hire("Bo")]
    for position, worker in workers { workers[manager].set_last_day(worker, march(10 + position)) }
    item_ids = tags.map(tag => workers[manager].buy(tag))
    first_offer = workers[manager].issue(item_ids[0], workers[1])

    var scene = Scene { workers, item_ids, offer_ids: [first_offer] }, dice = random.new(seed)
    var model = Model {
      holders: [the_office, the_office],
      offers: [ModelOffer { item: 0, giver: the_office, receiver: 1 }],
    }

    for _ in 0..400 {
      step = Step {
        move: Move.all[dice.below(Move.all.size)],
        actor: dice.below(3),
        item: dice.below(2),
        receiver: dice.below(3),
        offer: max(0, model.offers.size - 1 - dice.below(3)),
      }

      (was_allowed, is_allowed) = (scene.apply(step), model.apply(step))
      expect was_allowed == is_allowed
      scene.compare_with(model)
    }

    expect model.offers.size >= 5
  })
}
