// One person, for a manager: what they hold, and their account.
import avatar { Avatar }
import editing { Draft }
import icons { Icon }
import router
import widgets/dialog
import widgets/menus { Menu, MenuItem }
import widgets/toasts
import ../../src/account { UserName }
import ../../src/people { Person }
import ../../src/roles { Role }
import ./last_day { LastDay }
import ./layout { Shell }
import ./leaver_card { HoldingsColumns, standing_of }
import ./parts { Field, FormButtons, FormDialog }
import ./people_screen { account_label, role_label }
import ./timeline { Timeline }
import ./wording { joined_by_and }

view PersonScreen(id: Text) at "/people/{id}" in Shell {
  live me = await Server.account.me()
  live record = await Server.people.one(id)
  live person = @record.person

  <title>{@person.name}</title>
  <header>
    <div class="subject">
      <Avatar name={@person.name}/>
      <hgroup>
        <h1>{@person.name}</h1>
        <p>"{@person.email} · {role_label(@person.role)} · {account_label(@person)}"</p>
      </hgroup>
    </div>
    if @person.may_change or id == @me.id {
      <AccountMenu person={@person} is_admin={@me.is_admin}/>
    }
  </header>
  if @record.leaving is some(leaver) {
    standing = standing_of(leaver)
    <div class="alert {standing.tone}">
      <Icon name={icons.door_open}/>
      <p><strong>"{standing.label}. "</strong>"Last day " <LastDay date={leaver.last_day}/>"."</p>
    </div>
  }
  <HoldingsColumns holdings={@record.holdings} heading="On their list" me={@me}/>
  <section>
    <h2>"Recent handovers"</h2>
    <Timeline events={@record.events} reader_id={@me.id}/>
  </section>
}

view AccountMenu(person: Person, is_admin: Bool) {
  var is_renaming = false

  <Menu>
    view label() { "Manage account" <Icon name={icons.chevron_down}/> }
    <MenuItem on.click={@is_renaming = true}>"Change name"</MenuItem>
    if person.may_change {
      for role in Role.all.filter(it => is_admin and it != person.role) key role {
        <MenuItem on.click={set_role(person, role)}>
          "Make {role_label(role).lower_ascii()}"
        </MenuItem>
      }
      if person.is_disabled {
        <MenuItem on.click={_ = await Server.people.set_disabled(person.id, false)}>
          "Enable account"
        </MenuItem>
      } else {
        <MenuItem on.click={disable(person)}>"Disable account"</MenuItem>
      }
      if person.is_invited and not person.is_disabled {
        <MenuItem on.click={invite_again(person)}>"Send a new invitation"</MenuItem>
        <MenuItem on.click={withdraw_invitation(person)}>"Withdraw invitation"</MenuItem>
      }
    }
  </Menu>
  if @is_renaming {
    <RenameDialog person={person} on.close={@is_renaming = false}/>
  }
}

action set_role(person: Person, role: Role) {
  queue if running

  invitees = await Server.people.set_role(person.id, role)
  report_disabled(invitees, person)
}

action disable(person: Person) {
  skip if running

  detail = "They're signed out, and can't be offered anything. What they hold stays on their list."
  if await dialog.confirm(
    "Disable {person.name}'s account?",
    detail,
    accept: "Disable",
    is_destructive: true,
  ) {
    invitees = await Server.people.set_disabled(person.id, true)
    report_disabled(invitees, person)
  }
}

// The notice stays until it's dismissed.
fn report_disabled(invitees: [UserName], admin: Person) {
  if invitees.is_empty() { return }
  who = "{joined_by_and(invitees.map(name => Text(name)))} {if invitees.size == 1 { "was" } else { "were" }}"
  toasts.show(
    "{who} disabled as a result, since {admin.name} gave them their role and they hadn't used their invitation.",
    kind: :warning,
    duration: 0s,
  )
}

action invite_again(person: Person) {
  skip if running

  await Server.people.send_new_link(person.id)
  toasts.show("A new invitation is on its way.", kind: :success)
}

action withdraw_invitation(person: Person) {
  skip if running

  await Server.people.withdraw(person.id)
  router.push("/people")
}

view RenameDialog(person: Person, on.close) {
  var draft = Draft.of(person.name)

  <FormDialog label="Change a name" on.close={on.close()}>
    <form
      edits={edit @draft}
      key={person.id}
      on.submit={
        await Server.people.rename(person.id, form)
        await on.close()
      }
    >
      <h2>"Change a name"</h2>
      <Field label="Name" value={edit @draft} required/>
      <FormButtons submit="Save" on.cancel={on.close()}/>
    </form>
  </FormDialog>
}
