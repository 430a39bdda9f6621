// A field in which to choose someone by typing. A form reads it as `person_id`.
//
// It's not a SearchableSelect, which can only show an option's label. A leaver's date can't go in
// the label, or changing the date would undo the choice.
import locale
import text_search
import widgets/combobox { Option }

const max_suggestions = 100

// The address tells apart two people who have the same name.
pub fn option_for(id: Str, name: Str, email: Str) -> Option {
  Option { value: id, label: "{name} ({email})" }
}

// `people` is none until they've loaded. `row` draws a suggestion, and `below` draws what follows
// the field, given the id of whoever is chosen. With `forgets_when_emptied`, leaving the field
// empty drops the pick, so that Escape no longer brings it back.
pub view PersonPicker(
  label: Str,
  people: List<Option>?,
  forgets_when_emptied: Bool = false,
  row: view(Option) = PlainRow,
  below: view(Text?),
) {
  var text = ""
  var search = ""  // This is blank after a pick, so that the list has everyone again.
  var picked: Option? = none

  live options = suggestions(people else [], @search)

  // Typing a whole label chooses someone too.
  live chosen = if @picked?.label == @text {
    @picked
  } else {
    @options.first_where(option => text_search.equals_no_case(option.label, @text))
  }

  fn show_picked() {
    @text = @picked?.label else ""
    @search = ""
    Window.report_change("person")
  }

  // The list takes the first Escape. The next takes back what was typed, if anything was.
  <div
    on.keydown.escape={
      if @text == (@picked?.label else "") { return }
      event.prevent_default()
      show_picked()
    }
  >
    <label>
      {label}
      <combobox.Combobox
        id="person"
        name="person_id"
        text={@text}
        options={@options}
        row={row}
        no_options={if people is none { "" } else { none }}
        form-value={@chosen?.value else @text}
        form-problem={
          if @chosen is none and not @text.is_empty() { "Choose someone from the list." }
        }
        on.input={
          @text = value.trim_start()
          @search = @text
        }
        on.pick={
          @picked = value
          show_picked()
        }
        on.blur={if forgets_when_emptied and @text.is_empty() { @picked = none }}
        placeholder="Start typing a name"
        required
      />
    </label>
  </div>
  below(@chosen?.value)
}

view PlainRow(option: Option) { {option.label} }

fn suggestions(people: [Option], typed: Str) -> List<Option> {
  var options = people.filter(option => text_search.contains(option.label, typed))
  locale.sort_by(edit options, option => option.label)
  options.truncate(max_suggestions)
  options
}
