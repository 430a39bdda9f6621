// Small views that several screens share.
import icons { Icon }
import widgets/dialog
import ../../share/kinds { Kind }
import ../../src/items { Details }

// An input and its label. If what's typed is refused, Stet puts the reason after the label, inside
// the div.
pub view Field(label: Str, ...input) {<div><label>{label} <input .../></label></div>}

pub view NoteField(label: Str, ...textarea) {
  <div><label>{label} <textarea name="note" rows="2" ...></textarea></label></div>
}

// Unlike a plain Dialog, this stays open at a click outside, which would lose what's been typed.
pub view FormDialog(label: Str, on.close, children: view()) {
  <dialog.AlertDialog role="dialog" aria-label={label} on.close={on.close()}>
    children()
  </dialog.AlertDialog>
}

pub view FormButtons(submit: Str, on.cancel) {
  <footer>
    <button type="button" on.click={on.cancel()}>"Cancel"</button>
    <button class="primary">{submit}</button>
  </footer>
}

table icon_for(kind: Kind) -> icons.Drawing {
  :laptop  => icons.laptop
  :phone   => icons.smartphone
  :tablet  => icons.tablet
  :monitor => icons.monitor
  :headset => icons.headset
  :camera  => icons.camera
  :pass    => icons.key_round
  :other   => icons.package
}

pub view KindIcon(kind: Kind) {
  <span class="kind kind-{kind.name}"><Icon name={icon_for(kind)}/></span>
}

// An item's icon, name and tag, with `children` under them. Only managers can follow `link_id`.
pub view ItemTitle(details: Details, link_id: Text? = none, children: view()) {
  <div class="item-title">
    <KindIcon kind={details.kind}/>
    <div>
      <p class="item-name">
        if link_id is some(id) {
          <a href="/register/{id}">{details.name}</a>
        } else {
          {details.name}
        }
        " "
        <span class="tag">{details.tag}</span>
      </p>
      children()
    </div>
  </div>
}
