// Where a supervisor describes the depot.
import ../../src/schedule
import ../../src/stages
import ./layout { Shell }
import ./schedule_form { ScheduleForm }
import ./stage_list { StageList }

view SetupScreen() at "/setup" in Shell {
  live all_stages = await Server.stages.list()
  live is_order_fixed = await Server.stages.is_order_fixed()
  live saved = await Server.schedule.current()
  live zone_names = await Server.schedule.zone_names()

  <title>"Setup"</title>
  <h1>"Setup"</h1>
  <div class="columns">
    <StageList all_stages={@all_stages} is_order_fixed={@is_order_fixed}/>
    <ScheduleForm saved={@saved} zone_names={@zone_names}/>
  </div>
}
