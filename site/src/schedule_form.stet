// The daily shifts and the time zone, for a supervisor to set.
import editing { Draft }
import icons { Icon }
import widgets/combobox { Option, SelectField }
import widgets/toasts
import ../../share/shift { ShiftPlan, max_shifts_a_day }
import ../../src/schedule { Schedule }

pub view ScheduleForm(saved: Schedule) {
  var draft = Draft.of(saved)
  var typed_zone = ""
  live zones = Server.schedule.find_zones(@typed_zone)

  <section class="stack">
    <hgroup>
      <h2>"Shifts"</h2>
      <p>"These repeat every day. A shift that already has a tally keeps its name and hours."</p>
    </hgroup>
    <form
      edits={edit @draft}
      key={1}
      on.submit={
        await Server.schedule.save(form)
        toasts.show("The shifts are saved.", kind: :success)
      }
    >
      for i, _plan in @draft.plans {
        <PlanFields
          plan={edit @draft.plans[i]}
          number={i + 1}
          on.remove={_ = @draft.plans.remove(i)}
        />
      }
      if @draft.plans.size < max_shifts_a_day {
        <button
          type="button"
          class="add"
          on.click={@draft.plans.add().id.set(Random.below(1 << 50))}
        >
          "Add a shift"
        </button>
      }
      <label>
        "Time zone"
        <SelectField
          value={edit @draft.zone_name}
          options={@zones.map(names => names.map(zone_option))}
          saved={saved.zone_name.map(name => zone_option(name))}
          placeholder="Type a city"
          on.search={@typed_zone = value}
        />
      </label>
      <footer><button class="primary">"Save shifts"</button></footer>
    </form>
  </section>
}

fn zone_option(name: Text) -> Option { Option { value: name, label: name.replace("_", " ") } }

view PlanFields(edit plan: Draft<ShiftPlan>, number: Int, on.remove) {
  <div class="plan">
    <div>
      <input aria-label="Name of shift {number}" placeholder="Name" value={edit @plan.name}/>
    </div>
    <div><input aria-label="Start of shift {number}" type="time" value={edit @plan.from}/></div>
    <span class="muted">"to"</span>
    <div><input aria-label="End of shift {number}" type="time" value={edit @plan.to}/></div>
    <button
      type="button"
      class="ghost icon"
      aria-label="Remove shift {number}"
      on.click={on.remove()}
    >
      <Icon name={icons.trash_2}/>
    </button>
  </div>
}
