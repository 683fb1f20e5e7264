// The daily shifts and the time zone, for a supervisor to set.
import editing { Draft }
import icons { Icon }
import text_search
import widgets/combobox { Option, SelectField }
import widgets/toasts
import ../../share/shift { ShiftPlan, max_shifts_a_day }
import ../../src/schedule { Schedule }

// The zones are searched here, since the form can't be sent while its options are being fetched.
pub view ScheduleForm(saved: Schedule, zone_names: List<Text>) {
  var draft = Draft.of(saved)
  var typed_zone = ""
  live zones = find_zones(zone_names, @typed_zone)

  <section class="stack">
    <hgroup>
      <h2>"Shifts"</h2>
      <p>"These repeat every day. A shift that already has a tally keeps its name and hours."</p>
    </hgroup>
    <form
      edits={edit @draft}
      key={1}
      on.submit={
        await Server.schedule.save(form)
        toasts.show("The shifts are saved.", kind: :success)
      }
    >
      for i, _plan in @draft.plans {
        <PlanFields
          plan={edit @draft.plans[i]}
          number={i + 1}
          on.remove={_ = @draft.plans.remove(i)}
        />
      }
      if @draft.plans.size < max_shifts_a_day {
        <button
          type="button"
          class="add"
          on.click={@draft.plans.add().id.set(Random.below(1 << 50))}
        >
          "Add a shift"
        </button>
      }
      <label>
        "Time zone"
        <SelectField
          value={edit @draft.zone_name}
          options={@zones}
          saved={saved.zone_name.map(name => zone_option(name))}
          placeholder="Type a city"
          on.search={@typed_zone = value}
        />
      </label>
      <footer><button class="primary">"Save shifts"</button></footer>
    </form>
  </section>
}

fn zone_option(name: Text) -> Option { Option { value: name, label: name.replace("_", " ") } }

// The field only accepts the label of one of these. So a zone whose whole name has been typed comes
// first, and the labels keep their underscores if that's how it's being spelled.
fn find_zones(names: [Text], typed: Str) -> List<Option> {
  var found = names
    .map(name => if typed.has('_') {
      Option { value: name, label: name }
    } else {
      zone_option(name)
    })
    .filter(option => text_search.contains(option.label, typed))
    .sorted_by(option => not text_search.equals_no_case(option.label, typed))
  found.truncate(20)
  found
}

view PlanFields(edit plan: Draft<ShiftPlan>, number: Int, on.remove) {
  <div class="plan">
    <div>
      <input aria-label="Name of shift {number}" placeholder="Name" value={edit @plan.name}/>
    </div>
    <div><input aria-label="Start of shift {number}" type="time" value={edit @plan.from}/></div>
    <span class="muted">"to"</span>
    <div><input aria-label="End of shift {number}" type="time" value={edit @plan.to}/></div>
    <button
      type="button"
      class="ghost icon"
      aria-label="Remove shift {number}"
      on.click={on.remove()}
    >
      <Icon name={icons.trash_2}/>
    </button>
  </div>
}
