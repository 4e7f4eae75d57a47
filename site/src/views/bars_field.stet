// The field "May not sit on", for the committees that a member is barred from.
import text_search
import widgets/combobox
import ../desk
import ../names
import ../rules/council { CommitteeId }
import ./choice { Choice }
import ./double_clicks

// What the field shows: a chip for each committee that's been picked, and any text after them.
pub type Bars { picked: List<Choice<CommitteeId>>, typed: Text = "" }

pub fn Bars.new(barred_from: [CommitteeId]) -> Bars {
  Bars { picked: barred_from.map(it => choice.kept(it)) }
}

// Why the field can't be saved, if it has text that isn't a committee's whole name.
pub fn Bars.problem(self) -> Text? {
  text = names.tidy(@typed)
  if text.is_empty() or @named_in_full() is not none { return none }
  "No committee is called “{text}”. Choose one for “May not sit on”, or empty that field."
}

// A committee whose whole name is typed counts as picked.
pub fn Bars.to_save(self) -> List<Choice<CommitteeId>> {
  var all = @picked
  if @named_in_full() is some(id) { choice.add(edit all, id, desk.council) }
  all
}

fn Bars.named_in_full(self) -> CommitteeId? {
  at = try names.find(@typed, desk.council.committees.map((_, it) => it.name))
  desk.council.committees.keys()[at]
}

// Enter takes the first, so a committee that's named in full leads, even if it has a chip already.
fn Bars.offered(self) -> List<CommitteeId> {
  (in_full, text) = (@named_in_full(), names.tidy(@typed))
  var found = desk.council.committees.keys().filter(
    id => id != in_full
      and not @picked.any(it => it.is_of(id))
      and text_search.contains(desk.council.committee_name(id), text)
  )
  if in_full is some(id) { found.insert(0, id) }
  found
}

// The widget gives back the chips that are left, and the offer that was taken, if any.
fn Bars.changed_to(self, options: [combobox.Option]) -> Bars {
  var picked = @picked.filter(it => options.has(chip_for(it)))
  for id, _ in desk.council.committees {
    if options.has(offer_for(id)) { choice.add(edit picked, id, desk.council) }
  }

  Bars { ..self, picked }
}

// The values only have to differ, since the widget would hide an offer that had a chip's.
fn chip_for(bar: Choice<CommitteeId>) -> combobox.Option {
  combobox.Option { value: "chip-{bar.number()}", label: bar.label(desk.council) }
}

fn offer_for(id: CommitteeId) -> combobox.Option {
  combobox.Option { value: "offer-{Int(id)}", label: desk.council.committee_name(id) }
}

pub view BarsField(edit bars: Bars) {
  // A chip's × is the widget's own, so a second click on one can only be taken back.
  var before_click = List<Choice<CommitteeId>>()

  task notice_losses {
    restart on desk.council

    @bars.picked = @bars.picked.map(it => it.as_of(desk.council))
  }

  <div
    class="bars"
    role="presentation"
    on.pointerdown={@before_click = @bars.picked}
    on.click={
      if @bars.picked.size < @before_click.size and double_clicks.is_second(event) {
        @bars.picked = @before_click
      }
    }
  >
    <label for="barred">"May not sit on"</label>
    <combobox.MultiSelect
      id="barred"
      chosen={@bars.picked.map(it => chip_for(it))}
      options={@bars.offered().map(id => offer_for(id))}
      on.search={@bars.typed = value}
      on.change={@bars = @bars.changed_to(value)}
    />
  </div>
}
