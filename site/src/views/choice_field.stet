// A field in which to choose one party or one committee.
import ../desk
import ./choice { Choice, Listed }

// A lost choice has an option of its own, since another may have taken its id.
fn value_for<Id: Listed>(chosen: Choice<Id>) -> Text {
  if chosen.is_lost { "lost" } else { "{chosen.number()}" }
}

// `optional` is what it's called to choose none, if the form allows that.
pub view ChoiceField<Id: Listed + Copy + Equal + Owned>(
  label: Str,
  ids: [Id],
  edit chosen: Choice<Id>?,
  optional: Str? = none,
) {
  task notice_loss {
    restart on desk.council

    @chosen = @chosen?.as_of(desk.council)
  }

  fn choose(number: Str) {
    @chosen =
      ids.first_where(id => id.number() == number.to_int()).map(id => choice.made(id, desk.council))
  }

  <label>
    {label}
    <select value={@chosen.map(it => value_for(it)) else ""} on.change={choose(value)}>
      if optional is none { <option value="">"Choose…"</option> }
      if @chosen is some(it) and it.is_lost {
        <option value={value_for(it)} disabled>{it.label(desk.council)}</option>
      }
      for id in ids key id.number() {
        <option value="{id.number()}">{id.name_in(desk.council) else ""}</option>
      }
      if optional is some(text) { <option value="">{text}</option> }
    </select>
  </label>
}
