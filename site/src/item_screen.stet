// One item, for a manager: who has it now, and everyone who had it before.
import avatar { Avatar }
import calls
import icons { Icon }
import locale
import ../../src/account { Me }
import ../../src/items { ItemRecord }
import ../../src/shown { ShownItem }
import ./item_dialogs { CallInDialog, EditItemDialog }
import ./item_status { StatusBadge, status_of }
import ./layout { Shell }
import ./offer_dialogs { IssueDialog }
import ./offer_row { OfferList }
import ./own_affairs { AnotherManagerHasTo, needs_another_manager }
import ./parts { KindIcon }
import ./timeline { Timeline }

view ItemScreen(id: Text) at "/register/{id}" in Shell {
  live me = await Server.account.me()
  live record = await Server.items.one(id)
  live details = @record.item.details

  <title>"{@details.name} ({@details.tag})"</title>
  <header>
    <div class="subject">
      <KindIcon kind={@details.kind}/>
      <hgroup>
        <h1>{@details.name}</h1>
        <p>
          <span class="tag">{@details.tag}</span>
          " {@details.kind.label}"
          if not @details.serial.is_blank() { " · Serial {@details.serial}" }
        </p>
      </hgroup>
    </div>
    <ItemButtons record={@record} me={@me}/>
  </header>
  <HolderCard item={@record.item}/>
  if @record.item.offer is some(offer) { <OfferList open={[offer]} me={@me}/> }
  <section>
    <h2>"History"</h2>
    <Timeline events={@record.events} reader_id={@me.id} names_items={false}/>
  </section>
}

view HolderCard(item: ShownItem) {
  <div class="card subject">
    if item.holder.id is none {
      <span class="kind kind-other">
        <Icon name={if item.is_retired { icons.archive } else { icons.building_2 }}/>
      </span>
    } else {
      <Avatar name={item.holder.name}/>
    }
    <hgroup>
      <h2>
        if item.holder.id is some(person_id) {
          <a href="/people/{person_id}">{item.holder.name}</a>
          " has it now"
        } else if item.is_retired {
          "It's out of use"
        } else {
          "The office has it now"
        }
      </h2>
      <p>"Since {locale.moment_date(item.since)}"</p>
    </hgroup>
    <StatusBadge status={status_of(item)}/>
  </div>
}

type OpenDialog = editing | issuing | taking_back | retiring

view ItemButtons(record: ItemRecord, me: Me) {
  live item = record.item
  live decision = calls.deciding_on(record.whereabouts)
  var open: OpenDialog? = none

  <div class="row">
    if needs_another_manager(me, @item.holder.id) {
      <AnotherManagerHasTo job="edit, retire or take back what you hold"/>
    } else {
      <button class="ghost" on.click={@open = :editing}><Icon name={icons.pencil}/>"Edit"</button>
      if @item.is_retired {
        <button on.click={await Server.items.restore(@decision.seen)}>"Put back in stock"</button>
      } else {
        <button class="ghost" on.click={@open = :retiring}>
          <Icon name={icons.archive}/>"Retire"
        </button>
      }
      if @item.holder.id is not none {
        <button on.click={@open = :taking_back}><Icon name={icons.undo_2}/>"Take back"</button>
      }
      if status_of(@item) == :in_stock {
        <button class="primary" on.click={@open = :issuing}>
          <Icon name={icons.send}/>"Issue"
        </button>
      }
    }
  </div>
  match @open {
    some(:editing) => <EditItemDialog item={@item} on.close={@open = none}/>
    some(:issuing) => <IssueDialog item={@item} on.close={@open = none}/>
    some(:taking_back) => <CallInDialog way={:take_back} record={record} on.close={@open = none}/>
    some(:retiring) => <CallInDialog way={:retire} record={record} on.close={@open = none}/>
    none => {}
  }
}
