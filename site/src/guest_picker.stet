// A field for choosing several guests, by typing or tapping.
import locale
import text_search
import widgets/combobox { Option }
import ../../share/plan { Plan }
import ../../share/seating { GuestId }

pub view GuestPicker(
  id: HtmlName,
  label: Str,
  plan: Plan,
  chosen: [GuestId],
  on.change: List<GuestId>,
) {
  var search = ""
  live matches = by_name(plan, plan.guests.keys())
    .filter(it => text_search.contains(plan.guest_name(it), @search))

  <div class="guest-picker">
    <label for={id}>{label}</label>
    <combobox.MultiSelect
      id={id}
      chosen={options_for(plan, chosen)}
      options={options_for(plan, @matches)}
      placeholder="Type a name"
      on.search={@search = value}
      on.change={on.change(value.map(guest_of))}
    />
  </div>
}

fn options_for(plan: Plan, guests: [GuestId]) -> List<Option> {
  guests.map(guest => Option { value: "{Int(guest)}", label: plan.guest_name(guest) })
}

fn guest_of(option: Option) -> GuestId {
  GuestId(option.value.to_int() else panic("an option's value is a guest's id"))
}

pub fn by_name(plan: Plan, take guests: List<GuestId>) -> List<GuestId> {
  locale.sort_by(edit guests, guest => plan.guest_name(guest))
  guests
}
