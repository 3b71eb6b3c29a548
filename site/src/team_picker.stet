// The fields in which a head names a deal's team, one for each discipline.
import editing { Draft }
import text_search
import widgets/combobox { MultiSelect, Option }
import ../../share/terms { Discipline, Seat, Team, Terms }
import ../../src/people { Colleague }

pub view TeamPicker(edit team: Draft<Team>, colleagues: List<Colleague>) {
  live seats = @team.filter_map(seat => seat.value())
  live available = colleagues.filter(person => {
    not person.is_disabled
      and not person.is_payroll
      and not @seats.any(seat => seat.person_id == person.id)
  })

  // The seats are kept in the order of their disciplines, which is how every screen lists them.
  fn choose(discipline: Discipline, chosen: [Option]) {
    kept = @seats.filter(seat => seat.discipline != discipline)
    added = chosen.map(option => Seat { person_id: option.value, discipline })
    in_order = (kept + added).sorted_by(seat => Int(seat.discipline))
    @team.clear()
    for seat in in_order { @team.push(Draft.of(seat)) }
  }

  <div class="field-grid" form-part={edit @team} tabindex="-1">
    for discipline in Discipline.all {
      <DisciplineField
        discipline={discipline}
        chosen={chosen_for(discipline, @seats, colleagues)}
        available={@available}
        on.change={choose(discipline, value)}
      />
    }
  </div>
}

pub type Cleared = Text where it.is_blank(), "Pick this name from the list, or clear it."

// What's typed in one of the fields, after the names that have been picked.
pub data Unpicked { text: Cleared }

// A form that has a TeamPicker calls this with `form` before it saves. Reading the arguments is the
// whole check, since it stops the form at each field whose text doesn't fit.
pub fn check_all_picked(_draft: Terms, _unpicked: List<Unpicked>) {}

fn option_for(person: Colleague) -> Option { Option { value: person.id, label: person.name } }

fn chosen_for(discipline: Discipline, seats: [Seat], colleagues: [Colleague]) -> List<Option> {
  // Every seat that will be sent is shown, so that it can be taken off.
  claim result.size == seats.count(seat => seat.discipline == discipline)

  seats.filter(seat => seat.discipline == discipline).map(seat => Option {
    value: seat.person_id,
    label: colleagues.first_where(it => it.id == seat.person_id)?.name else "Invitation withdrawn",
  })
}

view DisciplineField(
  discipline: Discipline,
  chosen: List<Option>,
  available: List<Colleague>,
  on.change: List<Option>,
) {
  var search = ""
  live matches = available.filter(person => text_search.contains(person.name, @search))
  live field_name: HtmlName = "unpicked[{Int(discipline)}].text"

  // The fieldset shares the hidden field's name, so that its message is shown here.
  <fieldset class="discipline" name={@field_name}>
    <label for="team-{discipline.name}">{discipline.label}</label>
    <MultiSelect
      id="team-{discipline.name}"
      placeholder="Add a name"
      chosen={chosen}
      options={@matches.map(option_for)}
      no_options="Nobody else by that name. You can invite them under People."
      on.search={@search = value}
      on.change={on.change(value)}
    >
      // Two colleagues may have the same name.
      view row(option) {
        email = available.first_where(person => person.id == option.value)?.email else ""
        "{option.label} " <small class="muted">{email}</small>
      }
    </MultiSelect>
    <input type="hidden" name={@field_name} value={@search}/>
  </fieldset>
}
