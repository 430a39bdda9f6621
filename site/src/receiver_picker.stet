// The PersonPicker for who gets an item, which warns of anyone who's leaving soon.
import icons { Icon }
import locale
import ../../src/colleagues
import ./person_picker { PersonPicker, option_for }

// `children` are the form's other fields, which go between this one and its warning.
pub view ReceiverPicker(except_id: Text?, children: view()) {
  live everyone = Server.colleagues.list()
  live by_id = Map.of(@everyone else [], person => (person.id, person))
  live others = @everyone.map(listed => {
    listed.filter(it => it.id != except_id).map(it => option_for(it.id, it.name, it.email))
  })

  <PersonPicker label="Who gets it?" people={@others}>
    view row(option) {
      <span class="receiver">
        {option.label}
        if @by_id.get(option.value)?.leaving_on is some(date) {
          " "
          <span class="badge warning">"Last day {locale.date(date)}"</span>
        }
      </span>
    }

    view below(chosen_id) {
      children()
      if chosen_id is some(id)
          and @by_id.get(id) is some(person)
          and person.leaving_on is some(date) {
        <div class="alert warning" role="alert">
          <Icon name={icons.door_open}/>
          <p class="receiver">
            "{person.name}'s last day is {locale.date(date)}. This item would have to come back by then."
          </p>
        </div>
      }
    }
  </PersonPicker>
}
