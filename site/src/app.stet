import site
import ./ui/fabric { Cloth, Thread, frame_round }
import ./ui/figures { Figures }
import ./ui/studio

const config = site.Config { base: "./" }

view Page() {
  live frame = frame_round(studio.extent)

  <main>
    <Figures/>
    <Cloth frame={@frame} label="The stitching">
      if studio.plan is some(plan) {
        <Thread plan={plan} done={plan.steps.size} hair={@frame.hair()}/>
      }
    </Cloth>
  </main>
}
