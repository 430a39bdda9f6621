// The dialogs in which a manager changes the register.
import calls
import editing { Draft }
import router
import ../../share/kinds { Kind }
import ../../src/items { Details, ItemRecord }
import ../../src/shown { ShownItem }
import ./parts { Field, FormButtons, FormDialog, ItemTitle, NoteField }

pub view NewItemDialog(on.close) {
  var draft = Draft<Details>.blank()

  <FormDialog label="New item" on.close={on.close()}>
    <form
      edits={edit @draft}
      key={1}
      on.submit={
        id = await Server.items.add(form)
        router.push("/register/{id}")
      }
    >
      <h2>"New item"</h2>
      <DetailsFields details={edit @draft}/>
      <FormButtons submit="Add to the register" on.cancel={on.close()}/>
    </form>
  </FormDialog>
}

pub view EditItemDialog(item: ShownItem, on.close) {
  var draft = Draft.of(item.details)

  <FormDialog label="Edit this item" on.close={on.close()}>
    <form
      edits={edit @draft}
      key={item.id}
      on.submit={
        await Server.items.update(item.id, form)
        await on.close()
      }
    >
      <h2>"Edit this item"</h2>
      <DetailsFields details={edit @draft}/>
      <FormButtons submit="Save" on.cancel={on.close()}/>
    </form>
  </FormDialog>
}

pub view TakeBackDialog(record: ItemRecord, on.close) {
  live decision = calls.deciding_on(record.whereabouts)

  <FormDialog label="Take this item back" on.close={on.close()}>
    <form
      on.submit={
        await Server.items.take_back(@decision.seen, form)
        await on.close()
      }
    >
      <h2>"Take this item back"</h2>
      <p>"Only do this if the item is in your hands."</p>
      <Consequences item={record.item}/>
      <NoteField label="Reason" placeholder="Left on her desk." required/>
      <FormButtons submit="Take it back" on.cancel={on.close()}/>
    </form>
  </FormDialog>
}

pub view RetireDialog(record: ItemRecord, on.close) {
  live decision = calls.deciding_on(record.whereabouts)

  <FormDialog label="Retire this item" on.close={on.close()}>
    <form
      on.submit={
        await Server.items.retire(@decision.seen, form)
        await on.close()
      }
    >
      <h2>"Retire this item"</h2>
      <p>"This is for equipment that's lost, broken or sold. Its history is kept."</p>
      <Consequences item={record.item}/>
      <NoteField label="Reason" placeholder="Lost on a train." required/>
      <FormButtons submit="Retire it" on.cancel={on.close()}/>
    </form>
  </FormDialog>
}

view Consequences(item: ShownItem) {
  <ItemTitle details={item.details}>
    if item.holder.id is not none {
      <small>"It comes off {item.holder.name}'s list, and they can read your reason."</small>
    }
    if item.offer is some(offer) {
      <small>"The offer to {offer.receiver.name} is withdrawn."</small>
    }
  </ItemTitle>
}

view DetailsFields(edit details: Draft<Details>) {
  <Field label="Make and model" value={edit @details.name} placeholder="MacBook Air 13" required/>
  <div class="field-pair">
    <Field label="Asset tag" value={edit @details.tag} placeholder="LT-014" required/>
    <label>
      "Kind of item"
      <select value={edit @details.kind}>
        for kind in Kind.all { <option value={kind.name}>{kind.label}</option> }
      </select>
    </label>
  </div>
  <Field label="Serial number (optional)" value={edit @details.serial}/>
}
