// The field in which to choose who gets an item. A form reads it as `person_id`.
//
// It works as a PersonPicker does, but that one's SearchableSelect can only show an option's label.
// A date can't go in the label, or changing the date would undo the choice.
import icons { Icon }
import locale
import text_search
import widgets/combobox { Option }
import ../../src/colleagues
import ./person_picker { not_listed, suggestions }

// `children` are the form's other fields, which go between this one and its warning.
pub view ReceiverPicker(except_id: Text?, children: view()) {
  var text = ""
  var search = ""  // This is blank after a pick, so that the list has everyone again.
  var picked: Option? = none

  live everyone = Server.colleagues.list()
  live others = (@everyone else []).filter(person => person.id != except_id)
  live options = suggestions(@others, @search)
  live by_id = Map.of(@others, person => (person.id, person))

  // Typing a whole label chooses someone too.
  live chosen = if @picked?.label == @text {
    @picked
  } else {
    @options.first_where(option => text_search.equals_no_case(option.label, @text))
  }

  fn show_picked() {
    @text = @picked?.label else ""
    @search = ""
    Window.report_change("receiver")
  }

  // The list takes the first Escape. The next takes back what was typed, if anything was.
  <div
    on.keydown.escape={
      if @text == (@picked?.label else "") { return }
      event.prevent_default()
      show_picked()
    }
  >
    <label>
      "Who gets it?"
      <combobox.Combobox
        id="receiver"
        name="person_id"
        text={@text}
        options={@options}
        no_options={if @everyone is none { "" } else { none }}
        form-value={@chosen?.value else @text}
        form-problem={if @chosen is none and not @text.is_empty() { not_listed }}
        on.input={
          @text = value.trim_start()
          @search = @text
        }
        on.pick={
          @picked = value
          show_picked()
        }
        placeholder="Start typing a name"
        required
      >
        view row(option) {
          <span class="receiver">
            {option.label}
            if @by_id.get(option.value)?.leaving_on is some(date) {
              " "
              <span class="badge warning">"Last day {locale.date(date)}"</span>
            }
          </span>
        }
      </combobox.Combobox>
    </label>
  </div>
  children()
  if @chosen is some(option)
      and @by_id.get(option.value) is some(person)
      and person.leaving_on is some(date) {
    <div class="alert warning" role="alert">
      <Icon name={icons.door_open}/>
      <p class="receiver">
        "{person.name}'s last day is {locale.date(date)}. This item would have to come back by then."
      </p>
    </div>
  }
}
