// Chooses the steps that random_handovers.tests takes.
import random
import ./model { Model, Move, Step, admin, item_count, manager, person_count, the_office }

pub const seed_count = 16

// Each day's steps. The first is an offer, so that there's always one to answer.
pub fn plan(seed: Int) -> List<List<Step>> {
  var so_far = Model(), dice = random.new(seed), days = List.filled(20, List<Step>())
  for edit steps in days {
    for _ in 0..20 {
      step = if so_far.offers.is_empty() {
        Step { move: :issue, actor: admin, item: 0, person: 1, offer: 0, day: 0 }
      } else {
        choose_step(so_far, edit dice)
      }

      _ = so_far.apply(step)
      steps.push(step)
    }

    so_far.today += 1
  }

  days
}

// The moves that get things going come up more often than those that stop them.
table weight(move: Move) -> Int {
  :pass_on or :accept                       => 8
  :issue or :import_row or :accept_together => 4
  :give_back or :restore or :enable or :remind or :edit_details => 4
  :decline or :withdraw or :add_last_day or :change_last_day or :remove_last_day or :take_back => 2
  :retire or :disable                       => 1
}

// Half of the time it looks for a way in which the move is allowed, or is a manager's own.
fn choose_step(so_far: Model, edit dice: random.Rng) -> Step {
  moves = Move.all.flat_map(move => List.filled(weight(move), move))
  move = moves[dice.below(moves.size)]
  for _ in 0..10 * dice.below(2) {
    step = draw_step(move, so_far, edit dice)
    var trial = copy so_far
    if trial.apply(step) or is_managers_own(step, so_far) { return step }
  }

  draw_step(move, so_far, edit dice)
}

fn draw_step(move: Move, so_far: Model, edit dice: random.Rng) -> Step {
  (item, offer) = (dice.below(item_count), max(0, so_far.offers.size - 1 - dice.below(3)))
  party = match move {
    :pass_on | :give_back => so_far.items[item].holder
    :accept | :accept_together | :decline => so_far.offers[offer].receiver
    :withdraw | :remind => so_far.offers[offer].giver
    else => the_office
  }

  // It's often the right person, so that the refusals that come after that test are reached.
  rightful = if party == the_office { [admin, manager][dice.below(2)] } else { party }
  actor = if dice.below(2) == 0 { rightful } else { dice.below(person_count) }
  (person, day) = (dice.below(person_count), so_far.today - 1 + dice.below(4))
  Step { move, actor, item, person, offer, day }
}

// Whether a manager is trying something that only a second manager would stand in the way of.
fn is_managers_own(step: Step, so_far: Model) -> Bool {
  (actor, offer) = (so_far.people[step.actor], so_far.offers.get(step.offer) else return false)
  model.is_manager(step.actor) and not actor.is_disabled and match step.move {
    :accept | :decline =>
      offer.is_open and offer.giver == step.actor and offer.receiver == the_office
    :edit_details | :take_back | :retire => so_far.items[step.item].holder == step.actor
    :change_last_day | :remove_last_day => step.person == step.actor and actor.last_day is not none
    else => false
  }
}

// Steps that never reached a rule would agree with any server.
test "the planned steps reach each rule" {
  var tried = Set<(Move, Bool)>()
  var by_leaver = Set<Move>()
  var on_her_own = Set<(Move, Bool)>()
  var late_acceptances = 0
  var pairs_accepted = 0
  var longest_history = 0
  for seed in 0..seed_count {
    var so_far = Model()
    for steps in plan(seed) {
      for step in steps {
        is_own = is_managers_own(step, so_far)
        is_allowed = so_far.apply(step)
        if is_own { _ = on_her_own.add((step.move, is_allowed)) }
        _ = tried.add((step.move, is_allowed))
        if is_allowed and step.move == :accept_together and step.offer > 0 { pairs_accepted += 1 }
        if not so_far.has_left(step.actor) or so_far.people[step.actor].is_disabled { continue }
        if is_allowed { _ = by_leaver.add(step.move) }
        offer = so_far.offers[step.offer]
        if step.move == :accept and offer.is_open and offer.receiver == step.actor {
          late_acceptances += 1
        }
      }

      so_far.today += 1
    }

    anns_lines = so_far.history.count(line => line.giver == 1 or line.receiver == 1)
    longest_history = max(longest_history, anns_lines)
  }

  expect Move.all.filter(move => not tried.has((move, true)) or not tried.has((move, false))) == []
  expect [Move.pass_on, :give_back, :decline].all(move => by_leaver.has(move))
  expect on_her_own.size == 7 * 2  // Each such move was both allowed and refused.
  expect pairs_accepted > 0
  expect late_acceptances > 0 and longest_history > 20
}
