// Admins invite, promote, demote, disable and enable each other at random. After each step, the
// accounts have to agree with a plain model of NOTES.md, and so does whether a link lets anyone in.
import random
import server/scenarios
import ./account { UserName }
import ./main { play }
import ./office { Invitee, Worker, signed_in, the_admin }
import ./people
import ./roles { Role }

type Move = invite | join | set_role | disable | enable | send_new_link | withdraw

data Account {
  invitee: Invitee,
  role: Role,
  role_giver: Text,
  has_joined: Bool = false,
  is_disabled: Bool = false,
  has_live_link: Bool = true,
}

const names: List<Text> = ["Admin", "Ola", "Zed", "Yan", "Kit", "Eve"]

data Scene {
  accounts: Map<Text, Account> = Map(),
  sessions: Map<Text, Worker> = Map(),
  shut_out_count: Int = 0,
}

test "nobody joins on the word of an admin who has been disabled or demoted" with scenarios {
  set_time_limit(5m)
  seed = each(0..12)
  play(() => {
    var scene = Scene {}, dice = random.new(seed)
    invitee = Invitee { name: "Admin", id: the_admin().id, code: "" }
    scene.accounts["Admin"] = Account { invitee, role: :admin, role_giver: "", has_joined: true }
    for (name, invitee_name) in [("Ola", "Yan"), ("Zed", "Kit")] {
      scene.apply(:invite, "Admin", name, :admin)
      scene.apply(:join, "Admin", name, :admin)
      scene.apply(:invite, name, invitee_name, :manager)
    }

    moves = Move.all[..] + [Move.invite, :set_role, :set_role, :enable, :enable]
    likely_roles = [Role.employee, :manager, :admin, :admin, :admin]
    for step in 0..300 {
      admins = scene.names_where(it => it.role == :admin and it.has_joined and not it.is_disabled)
      targets = scene.likely_targets()
      (actor, name) = (admins[dice.below(admins.size)], targets[dice.below(targets.size)])
      move = moves[dice.below(moves.size)]

      // Joining can't be undone, so it waits, or there would soon be no invitees left.
      if actor == name or (move == :join and step < 200) { continue }
      scene.apply(move, actor, name, likely_roles[dice.below(likely_roles.size)])
      scene.compare(actor)
    }

    expect scene.shut_out_count > 0
  })
}

// Everyone, and then the givers of unused invitations again, who'd otherwise seldom be removed.
fn Scene.likely_targets(self) -> List<Text> {
  invitees = @names_where(it => not (it.has_joined or it.is_disabled))
  names + invitees.flat_map(name => List.filled(2, @accounts[name].role_giver))
}

// Does nothing if the move doesn't suit the account as it stands.
fn Scene.apply(edit self, move: Move, actor: Str, name: Str, role: Role) {
  admin = @session(actor)
  if move == :invite {
    if @accounts.get(name) is some(it) and (it.has_joined or it.is_disabled) { return }
    @accounts[name] = Account { invitee: admin.invite(name, role), role, role_giver: actor }
    return
  }

  var account = copy (@accounts.get(name) else return)
  id = copy account.invitee.id
  match move {
    :join if not account.has_joined => {
      account.has_joined = not (account.invitee.join() fails _)
      expect account.has_joined == account.has_live_link
    }
    :set_role => {
      told = admin.client.send(Server.people.set_role(id, role))
      @follow_removal(name, account.role == :admin and role != :admin, told)
      account = Account { ..account, role, role_giver: actor }
    }
    :disable => {
      told = admin.client.send(Server.people.set_disabled(id, true))
      @follow_removal(name, account.role == :admin and not account.is_disabled, told)
      account = Account { ..account, is_disabled: true, has_live_link: false }
      _ = @sessions.swap_remove(name)
    }
    :enable => {
      admin.enable(id)
      account.is_disabled = false
    }
    :send_new_link if not account.has_joined and not account.is_disabled => account = Account {
      ..account,
      invitee: admin.send_new_link(account.invitee),
      has_live_link: true,
    }
    :withdraw if not account.has_joined => {
      admin.client.send(Server.people.withdraw(id))
      _ = @accounts.swap_remove(name)
      return
    }
    else => {}
  }

  @accounts[name] = account
}

// If an admin was removed, this disables her invitees. The server has to have named just those.
fn Scene.follow_removal(edit self, giver: Str, is_removed: Bool, told: [UserName]) {
  shut_out = @names_where(it => {
    is_removed
      and it.role_giver == giver
      and it.role != :employee
      and not (it.has_joined or it.is_disabled)
  })

  expect told.map(name => Text(name)).sorted() == shut_out.sorted()
  for name in shut_out {
    @accounts[name] = Account { ..@accounts[name], is_disabled: true, has_live_link: false }
  }

  @shut_out_count += shut_out.size
}

fn Scene.compare(edit self, reader: Str) {
  listed = @session(reader).client.send(Server.people.list())
  expect listed.size == @accounts.size
  for person in listed {
    Account { role, is_disabled, has_joined, .. } = @accounts[person.name]
    expect (person.role, person.is_disabled, person.is_invited)
      == (role, is_disabled, not has_joined)
  }
}

fn Scene.names_where(self, matches: fn(Account) -> Bool) -> List<Text> {
  names.filter(name => @accounts.get(name) is some(found) and matches(found))
}

fn Scene.session(edit self, name: Str) -> Worker {
  if not @sessions.has(name) {
    @sessions[name] = Worker { client: signed_in(name), id: @accounts[name].invitee.id }
  }

  @sessions[name]
}
