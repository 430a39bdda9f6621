// The dialogs in which a manager changes the register.
import calls
import editing { Draft }
import router
import ../../share/kinds { Kind }
import ../../src/items { Details, ItemRecord }
import ../../src/shown { ShownItem }
import ./parts { Field, FormButtons, FormDialog, ItemTitle, NoteField }

pub view NewItemDialog(on.close) {
  var draft = Draft<Details>.blank()

  <FormDialog label="New item" on.close={on.close()}>
    <form
      edits={edit @draft}
      key={1}
      on.submit={
        id = await Server.items.add(form)
        router.push("/register/{id}")
      }
    >
      <h2>"New item"</h2>
      <DetailsFields details={edit @draft}/>
      <FormButtons submit="Add to the register" on.cancel={on.close()}/>
    </form>
  </FormDialog>
}

pub view EditItemDialog(item: ShownItem, on.close) {
  var draft = Draft.of(item.details)

  <FormDialog label="Edit this item" on.close={on.close()}>
    <form
      edits={edit @draft}
      key={item.id}
      on.submit={
        await Server.items.update(item.id, form)
        await on.close()
      }
    >
      <h2>"Edit this item"</h2>
      <DetailsFields details={edit @draft}/>
      <FormButtons submit="Save" on.cancel={on.close()}/>
    </form>
  </FormDialog>
}

// The two ways to move an item to the office without an offer.
pub table CallIn | title: Str            | submit: Str    | sample_reason: Str {
  take_back      | "Take this item back" | "Take it back" | "Left on her desk."
  retire         | "Retire this item"    | "Retire it"    | "Lost on a train."
}

table CallIn.advice(self) -> Str {
  :take_back => "Only do this if the item is in your hands."
  :retire    => "This is for equipment that's lost, broken or sold. Its history is kept."
}

pub view CallInDialog(way: CallIn, record: ItemRecord, on.close) {
  live decision = calls.deciding_on(record.whereabouts)

  <FormDialog label={way.title} on.close={on.close()}>
    <form
      on.submit={
        match way {
          :take_back => await Server.items.take_back(@decision.seen, form)
          :retire => await Server.items.retire(@decision.seen, form)
        }

        await on.close()
      }
    >
      <h2>{way.title}</h2>
      <p>{way.advice()}</p>
      <Consequences item={record.item}/>
      <NoteField label="Reason" placeholder={way.sample_reason} required/>
      <FormButtons submit={way.submit} on.cancel={on.close()}/>
    </form>
  </FormDialog>
}

view Consequences(item: ShownItem) {
  <ItemTitle details={item.details}>
    if item.holder.id is not none {
      <small>"It comes off {item.holder.name}'s list, and they can read your reason."</small>
    }
    if item.offer is some(offer) {
      <small>"The offer to {offer.receiver.name} is withdrawn."</small>
    }
  </ItemTitle>
}

view DetailsFields(edit details: Draft<Details>) {
  <Field label="Make and model" value={edit @details.name} placeholder="MacBook Air 13" required/>
  <div class="field-pair">
    <Field label="Asset tag" value={edit @details.tag} placeholder="LT-014" required/>
    <label>
      "Kind of item"
      <select value={edit @details.kind}>
        for kind in Kind.all { <option value={kind.name}>{kind.label}</option> }
      </select>
    </label>
  </div>
  <Field label="Serial number (optional)" value={edit @details.serial}/>
}
