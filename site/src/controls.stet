// The panel of choices, with a tab for each step of the work.
import widgets/tabs
import ./fragile_controls { FragileControls }
import ./hand
import ./mold_controls { MoldControls }
import ./outline_controls { OutlineControls }
import ./pour_controls { PourControls }
import ./sketch
import ./sketch_view { SketchControls }
import ./tools { Tool }
import ./wax_controls { WaxControls }

pub view Controls() {
  <aside class="controls" aria-label="Design">
    <tabs.Tabs
      id="steps"
      aria-label="Steps"
      items={Tool.all}
      selected={tools.tool}
      on.select={open(value)}
    >
      view label(tool) { {tool.label} }
    </tabs.Tabs>
    <tabs.Panel id="steps" class="panel">
      match tools.tool {
        :outline if sketch.is_open => <SketchControls/>
        :outline => <OutlineControls/>
        :fragile => <FragileControls/>
        :wax => <WaxControls/>
        :mold => <MoldControls/>
        :pour => <PourControls/>
      }
    </tabs.Panel>
  </aside>
}

fn open(tool: Tool) {
  hand.cancel()
  tools.choose(tool)
}
