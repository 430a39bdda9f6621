// Emails a receiver that an offer is waiting, and a giver that hers was declined. A job holds only
// ids, so a mail that's been held up is dropped if it's no longer true.
import error
import json { Json }
import smtp
import server/backend { Tx }
import server/jobs
import server/mail
import ./account
import ./mail_settings
import ./shown
import ./state { database, Offer, Party, State }

pub data Offered {}
pub Offered is jobs.Queue { name = "offered" }

pub data Declined {}
pub Declined is jobs.Queue { name = "declined" }

data ImportedOffers { receiver_id: Text, offer_ids: List<Text> }
ImportedOffers is Json { is_saved = true }

data Imported {}

Imported is jobs.Queue {
  name = "imported"
  Value = ImportedOffers
}

pub fn add_import(edit tx: Tx, receiver_id: Str, offer_ids: [Text]) {
  Imported {}.add(edit tx, receiver_id, ImportedOffers { receiver_id, offer_ids })
}

pub fn add_senders(edit router: backend.Router) {
  router.background(
    () => Offered {}.run_calls(database, :one_peer, job => tell_receiver(job.value))
  )
  router.background(() => Declined {}.run_calls(database, :one_peer, job => tell_giver(job.value)))
  router.background(
    () => Imported {}.run_calls(database, :one_peer, job => tell_of_import(job.value))
  )
}

fn tell_receiver(offer_id: Str) {
  db = database.state()
  offer = db.offers.get(offer_id) else panic("offers are never deleted")
  if offer.status != :open { return }

  news = "{item_name(db, offer)} has been offered to you by {shown.who(db, offer.giver).name}."
  send(
    offer.receiver,
    "Equipment is waiting for your answer",
    "{news} Accept it once it's in your hands, or decline it.",
  )
}

fn tell_of_import(imported: ImportedOffers) {
  db = database.state()
  offers = imported.offer_ids.map(id => db.offers.get(id) else panic("offers are never deleted"))
  lines = offers.filter(offer => offer.status == :open).map(offer => "- {item_name(db, offer)}\n")
  if lines.is_empty() { return }

  news = "The office has offered you this equipment:\n\n{lines.join("")}"
  send(
    :person(imported.receiver_id),
    "Equipment is waiting for your answer",
    "{news}\nAccept what's in your hands, and decline the rest.",
  )
}

fn tell_giver(offer_id: Str) {
  db = database.state()
  offer = db.offers.get(offer_id) else panic("offers are never deleted")
  if db.item(offer.item_id).holder != offer.giver { return }

  news = "{item_name(db, offer)} was declined by {shown.who(db, offer.receiver).name}."
  send(offer.giver, "Your offer was declined", "{news} It's still on your list.")
}

fn item_name(db: State, offer: Offer) -> Text {
  details = db.item(offer.item_id).details
  "{details.name} ({details.tag})"
}

// The office has no address, and a disabled account gets no mail.
fn send(party: Party, subject: Str, text: Str) {
  :person(id) = party else return
  member = database.members().get(id) else return
  if member.disabled { return }

  address =
    smtp.Address.parse_international(member.name) else fail jobs.give_up(error.other("bad address"))
  mailer = mail_settings.mailer()
  message = smtp.Mail {
    sender: smtp.Mailbox { name: "Who Has It Now", address: mailer.sender },
    to: [smtp.Mailbox { name: "", address }],
    subject,
    text: "{text}\n\n{mail_settings.site_url()}\n",
  }

  jobs.require_sent(mail.try_send_smtp(mailer.relay, "", message))
}
