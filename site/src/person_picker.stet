// A field in which to choose someone by typing. A form reads it as `person_id`.
import locale
import text_search
import widgets/combobox { Option }
import ../../src/colleagues { Colleague }

const max_suggestions = 100
pub const not_listed = "Choose someone from the list."

// `people` is none until they've loaded.
pub view PersonPicker(label: Str, people: List<Colleague>?) {
  var typed = ""
  live options = people.map(listed => suggestions(listed, @typed))

  <div>
    <label>
      {label}
      <combobox.SearchableSelect
        name="person_id"
        options={@options}
        on.search={@typed = value}
        not_an_option={not_listed}
        placeholder="Start typing a name"
        required
      />
    </label>
  </div>
}

pub fn suggestions(people: [Colleague], typed: Str) -> List<Option> {
  var options =
    people.map(person => Option { value: person.id, label: "{person.name} ({person.email})" })
  options.retain(option => text_search.contains(option.label, typed))
  locale.sort_by(edit options, option => option.label)
  options.truncate(max_suggestions)
  options
}
