// The dialog in which a manager pastes a spreadsheet, names its columns and confirms a preview.
import calls { Seen }
import widgets/toasts
import ../../share/import_counts { Counts }
import ../../share/paste { Choices }
import ../../src/imports { Preview }
import ./import_preview { ImportPreview }
import ./parts { FormDialog }

data Previewed { pasted: Text, choices: Choices, preview: Preview }

pub view ImportDialog(on.close) {
  var pasted = ""
  var chosen: Choices? = none

  // This isn't a live query, so what she confirms can't change under her.
  var latest: Previewed? = none

  // If the paste can't be split, it's the preview that tells her why.
  live rows = paste.split(@pasted) catch _ { [] }
  live choices = @chosen else paste.first_choices(@rows)
  live is_previewed = @latest?.pasted == @pasted and @latest?.choices == @choices
  live may_confirm = @is_previewed and @latest?.preview.counts.verdict() == :ready

  fn load_preview() {
    (text, columns) = (copy @pasted, copy @choices)
    @latest = none
    preview = await Server.imports.preview(text, columns)
    @latest = Previewed { pasted: text, choices: columns, preview }
  }

  fn confirm(shown: Previewed) {
    // allow(unchecked-edit): No refresh changes a preview.
    fingerprint = Seen.of(shown.preview.fingerprint)
    await Server.imports.confirm(shown.pasted, shown.choices, fingerprint) catch refusal {
      if refusal.code == "changed_elsewhere" { await load_preview() }
      fail refusal
    }

    toasts.show(summary(shown.preview.counts), kind: :success)
    await on.close()
  }

  <FormDialog label="Import from a spreadsheet" on.close={on.close()}>
    <form class="import" on.submit={await load_preview()}>
      <h2>"Import from a spreadsheet"</h2>
      <p>
        "Copy rows that have an asset tag and a name. An item with a holder's address is also issued to them, and anyone new is invited."
      </p>
      <div>
        <label>
          "Rows"
          <textarea
            value={edit @pasted}
            class="pasted"
            placeholder="LT-014, MacBook Air, Laptop, C02XK1"
            required
          ></textarea>
        </label>
      </div>
      if not @rows.is_empty() {
        <ChoiceFields rows={@rows} choices={@choices} on.change={@chosen = value}/>
      }
      if @is_previewed and @latest is some(shown) { <ImportPreview preview={shown.preview}/> }
      <footer>
        <button type="button" on.click={on.close()}>"Cancel"</button>
        <button class.primary={not @is_previewed}>"Preview"</button>
        <button
          type="button"
          class.primary={@is_previewed}
          disabled={not @may_confirm}
          on.click={if copy @latest is some(shown) { await confirm(shown) }}
        >
          "Confirm the import"
        </button>
      </footer>
    </form>
  </FormDialog>
}

fn summary(counts: Counts) -> Text {
  listed = counts.listed.with_noun("item", "items")
  offers = counts.offers.with_noun("offer", "offers")
  "Listed {listed}, made {offers} and invited {counts.invitations.with_noun("person", "people")}."
}

view ChoiceFields(rows: List<paste.Row>, choices: Choices, on.change: Choices) {
  live names = column_names(rows, choices)

  <label>
    <input
      type="checkbox"
      checked={choices.has_heading}
      on.change={on.change(Choices { ..choices, has_heading: checked })}
    />
    "The first row is a heading"
  </label>
  <div class="import-columns">
    <ColumnField
      label="Asset tag"
      names={@names}
      column={choices.tag}
      is_required={true}
      on.choose={if value is some(tag) { on.change(Choices { ..choices, tag }) }}
    />
    <ColumnField
      label="Item name"
      names={@names}
      column={choices.name}
      is_required={true}
      on.choose={if value is some(name) { on.change(Choices { ..choices, name }) }}
    />
    <ColumnField
      label="Kind of item"
      names={@names}
      column={choices.kind}
      on.choose={on.change(Choices { ..choices, kind: value })}
    />
    <ColumnField
      label="Serial number"
      names={@names}
      column={choices.serial}
      on.choose={on.change(Choices { ..choices, serial: value })}
    />
    <ColumnField
      label="Holder's address"
      names={@names}
      column={choices.address}
      on.choose={on.change(Choices { ..choices, address: value })}
    />
    <ColumnField
      label="Holder's name"
      names={@names}
      column={choices.holder}
      on.choose={on.change(Choices { ..choices, holder: value })}
    />
  </div>
}

// A chosen column is listed even if the paste no longer has it.
fn column_names(rows: [paste.Row], choices: Choices) -> List<Text> {
  count = max(paste.column_count(rows), (choices.columns().max() else 0) + 1)
  List.filled_by(count, column => {
    sample = rows.first()?.cell(column) else ""
    if sample.is_blank() {
      "Column {column + 1}"
    } else {
      "Column {column + 1}: {sample.first_bytes(40)}"
    }
  })
}

view ColumnField(
  label: Str,
  names: List<Text>,
  column: Size?,
  is_required: Bool = false,
  on.choose: Size?,
) {
  <label>
    {label}
    <select value={column} on.change={on.choose(value)}>
      if not is_required { <option value="">"None"</option> }
      for position, name in names key position { <option value={position}>{name}</option> }
    </select>
  </label>
}
