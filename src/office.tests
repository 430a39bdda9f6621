// The small office that the scenes share.
import calls { Edit, Seen }
import test_tabs { BrowserTab }
import time
import server/scenarios { TestClient, anonymous, as_user, checkpoint }
import ../share/kinds { Kind }
import ../share/paste { Choices }
import ./account
import ./holdings
import ./imports { Preview }
import ./items
import ./mailbox { address_of, mailed_code }
import ./offers
import ./people
import ./reset
import ./roles { Role }
import ./shown { ShownOffer }
import ./state { Details, UserName, WorkingDay }
import ./last_days

pub fn signed_in(name: Str) -> TestClient {
  signing_in = Server.account.sign_in(address_of(name), "a-password")
  as_user(name).with_login(anonymous().post_call(signing_in))
}

pub fn sign_in_by_form(tab: BrowserTab, name: Str, password: Str) {
  tab.type("Email", address_of(name))
  tab.type("Password", password)
  tab.click("Sign in")
}

pub data Worker { client: TestClient, id: Text }

// The first admin, whom `play` adds, and who is called Admin. To try just a manager's powers, use
// `hire("Meg", :manager)`.
pub fn the_admin() -> Worker {
  client = signed_in("admin")
  Worker { client, id: client.send(Server.account.me()).id }
}

pub fn hire(name: Str, role: Role = :employee) -> Worker { the_admin().invite(name, role).join() }

// ## Accounts

pub fn Worker.id_of(self, name: Str) -> Text {
  everyone = @client.send(Server.people.list())
  copy (everyone.first_where(it => it.email == address_of(name)) else panic("not listed")).id
}

// Someone who has been mailed a link, and hasn't used it yet.
pub data Invitee { name: Text, id: Text, code: Text }

pub fn Worker.invite(self, name: Str, role: Role) -> Invitee {
  since = checkpoint()
  @client.send(Server.people.invite(name, address_of(name), role))
  Invitee { name, id: @id_of(name), code: mailed_code(name, since) }
}

pub fn Worker.send_new_link(self, invitee: Invitee) -> Invitee {
  since = checkpoint()
  @client.send(Server.people.send_new_link(invitee.id))
  Invitee { ..invitee, code: mailed_code(invitee.name, since) }
}

pub fn Invitee.join(self) -> Worker {
  anonymous().send(Server.reset.set_password(@code, "a-password"))
  Worker { client: signed_in(@name), id: @id }
}

pub fn Worker.disable(self, id: Str) { _ = @client.send(Server.people.set_disabled(id, true)) }
pub fn Worker.enable(self, id: Str) { _ = @client.send(Server.people.set_disabled(id, false)) }

pub fn Worker.set_role(self, id: Str, role: Role) {
  _ = @client.send(Server.people.set_role(id, role))
}

pub fn Worker.rename(self, id: Str, from: UserName, to: UserName) {
  _ = @client.send(Server.people.rename(id, Edit.of(from, to)))
}

// ## Equipment

// Lists an item, and returns its id.
pub fn Worker.buy(self, tag: Str, name: Str = "ThinkPad", kind: Kind = :laptop) -> Text {
  @client.send(Server.items.add(Details { tag, name, kind }))
}

// Lists an item and issues it to someone, who accepts it. Returns its id.
pub fn Worker.equip(
  self,
  holder: Worker,
  tag: Str,
  name: Str = "ThinkPad",
  kind: Kind = :laptop,
) -> Text {
  item_id = @buy(tag, name, kind)
  holder.accept(@issue(item_id, holder))
  item_id
}

// These three return the new offer, as a screen would show it now.
pub fn Worker.issue(self, item_id: Str, receiver: Worker) -> ShownOffer {
  id = @client.send(Server.offers.issue(item_id, receiver.id, ""))
  offer_in(@client.send(Server.offers.all_open()), id)
}

pub fn Worker.pass_on(self, item_id: Str, receiver: Worker, note: Str = "") -> ShownOffer {
  id = @client.send(Server.offers.pass_on(item_id, receiver.id, note))
  offer_in(@client.send(Server.holdings.mine()).outgoing, id)
}

pub fn Worker.give_back(self, item_id: Str) -> ShownOffer {
  id = @client.send(Server.offers.give_back(item_id, ""))
  offer_in(@client.send(Server.holdings.mine()).outgoing, id)
}

fn offer_in(open: [ShownOffer], id: Str) -> ShownOffer {
  open.first_where(offer => offer.id == id) else panic("a new offer wasn't listed")
}

pub fn Worker.accept(self, offer: ShownOffer) {
  @client.send(Server.offers.accept(offer.id, Seen.of(offer.details)))
}

pub fn Worker.accept_together(self, ticked: [ShownOffer]) {
  ticks = ticked.map(offer => offers.Tick { id: offer.id, details: offer.details })
  @client.send(Server.offers.accept_together(ticks))
}

pub fn Worker.decline(self, offer: ShownOffer) { @client.send(Server.offers.decline(offer.id, "")) }
pub fn Worker.withdraw(self, offer: ShownOffer) { @client.send(Server.offers.withdraw(offer.id)) }

// The tags of what they hold.
pub fn Worker.held(self) -> List<Text> {
  @client.send(Server.holdings.mine()).items.map(item => Text(item.details.tag))
}

// The tags of what awaits their answer.
pub fn Worker.offered(self) -> List<Text> {
  @client.send(Server.holdings.mine()).incoming.map(offer => Text(offer.details.tag))
}

// What a manager's screen would show of an item now.
pub fn Worker.look_at(self, item_id: Str) -> Seen<items.Whereabouts> {
  Seen.of(@client.send(Server.items.one(item_id)).whereabouts)
}

pub fn Worker.set_details(self, item_id: Str, details: Details) {
  saved = copy @client.send(Server.items.one(item_id)).item.details
  _ = @client.send(Server.items.update(item_id, Edit.of(saved, details)))
}

pub fn Worker.take_back(self, item_id: Str) {
  @client.send(Server.items.take_back(@look_at(item_id), "Left on a desk"))
}

pub fn Worker.retire(self, item_id: Str) {
  @client.send(Server.items.retire(@look_at(item_id), "Lost"))
}

pub fn Worker.restore(self, item_id: Str) { @client.send(Server.items.restore(@look_at(item_id))) }

// ## Last days

// A scene starts on Monday, March 1, 2027.
pub fn march(day: Int) -> WorkingDay {
  time.Date.of(2027, 3, day) else panic("March has no such day")
}

pub fn last_friday() -> WorkingDay { march(1).plus_days(-3) else panic("that's a date") }

pub fn Worker.set_last_day(self, leaver: Worker, date: WorkingDay, zone: Str = "UTC") {
  @client.send(Server.last_days.add(zone, leaver.id, date))
}

// In these two, `seen` is the last day that her screen shows.
pub fn Worker.move_last_day(self, leaver: Worker, seen: WorkingDay, to: WorkingDay) {
  _ = @client.send(Server.last_days.change("UTC", leaver.id, Edit.of(seen, to)))
}

pub fn Worker.remove_last_day(self, leaver: Worker, seen: WorkingDay) {
  @client.send(Server.last_days.remove(leaver.id, Seen.of(seen)))
}

// ## Imports

pub const with_holders = Choices { tag: 0, name: 1, address: 2, holder: 3 }

pub fn Worker.preview(self, pasted: Str, choices: Choices = with_holders) -> Preview {
  @client.send(Server.imports.preview(pasted, choices))
}

pub fn Worker.confirm(self, shown: Preview, pasted: Str, choices: Choices = with_holders) {
  @client.send(Server.imports.confirm(pasted, choices, Seen.of(shown.fingerprint)))
}

pub fn Worker.import_rows(self, pasted: Str, choices: Choices = with_holders) {
  @confirm(@preview(pasted, choices), pasted, choices)
}
