// The dialogs in which a manager changes the register.
import editing { Draft }
import router
import widgets/dialog
import ../../share/kinds { Kind }
import ../../src/items { Details }
import ./parts { Field, FormButtons }

pub view NewItemDialog(on.close) {
  var draft = Draft<Details>.blank()

  <dialog.Dialog aria-label="New item" on.close={on.close()}>
    <form
      edits={edit @draft}
      key={1}
      on.submit={
        id = await Server.items.add(form)
        router.push("/register/{id}")
      }
    >
      <h2>"New item"</h2>
      <DetailsFields details={edit @draft}/>
      <FormButtons submit="Add to the register" on.cancel={on.close()}/>
    </form>
  </dialog.Dialog>
}

view DetailsFields(edit details: Draft<Details>) {
  <Field label="Make and model" value={edit @details.name} placeholder="MacBook Air 13" required/>
  <div class="field-pair">
    <Field label="Asset tag" value={edit @details.tag} placeholder="LT-014" required/>
    <label>
      "Kind of item"
      <select value={edit @details.kind}>
        for kind in Kind.all { <option value={kind.name}>{kind.label}</option> }
      </select>
    </label>
  </div>
  <Field label="Serial number (optional)" value={edit @details.serial}/>
}
