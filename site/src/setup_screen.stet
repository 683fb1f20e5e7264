// Where a supervisor describes the depot.
import ../../src/stages
import ./layout { Shell }
import ./stage_list { StageList }

view Home() at "/" in Shell { <h1>"Where the parcels pool"</h1> }

view SetupScreen() at "/setup" in Shell {
  live all_stages = await Server.stages.list()

  <title>"Setup"</title>
  <h1>"Setup"</h1>
  <StageList all_stages={@all_stages}/>
}
