// The tools to choose from.
import icons { Icon }
import widgets/shortcuts
import ../figures/fraction { molar }
import ../results/slider
import ../sim/hand { Tool }
import ../state/bench
import ../state/student

table label(tool: Tool) -> Str {
  :brine  => "Brine"
  :syrup  => "Sugar"
  :water  => "Water"
  :needle => "Needle"
  :flame  => "Flame"
  :look   => "Look"
}

table hint(tool: Tool) -> Str {
  :brine  => "Hold at an edge to drip brine. The paper draws it through."
  :syrup  => "Sugar doesn't split into ions, so it pulls half as hard as salt."
  :water  => "Hold to rinse. Only the walls keep the cells from bursting."
  :needle => "Prick a cell, or scratch across several."
  :flame  => "Hold to warm the glass. A membrane fails at 60 °C."
  :look   => "Point at a cell to read it. Scroll to zoom, and drag to move."
}

pub fn commands() -> List<shortcuts.Command<Tool>> {
  Tool.all.map(tool => shortcuts.Command { id: tool, label: label(tool), keys: "{Int(tool) + 1}" })
}

pub view Tray() {
  live held = bench.active.tool

  <section class="tray" aria-label="Tools">
    <div class="tools">
      for tool in Tool.all {
        <button
          class="tool {tool.name}"
          aria-pressed={@held == tool}
          data-tip={label(tool)}
          data-tip-keys="{Int(tool) + 1}"
          on.click={bench.pick_up(tool)}
        >
          <ToolIcon tool={tool}/>
          {label(tool)}
        </button>
      }
    </div>
    <p class="hint muted">{hint(@held)}</p>
    <div class="strength">
      "Strength"
      <input
        type="range"
        aria-label="Strength"
        min={slider.weakest}
        max={slider.strongest}
        step={slider.step}
        disabled={@held is not :brine | :syrup}
        value={student.hand.millimolar}
        on.input={bench.set_strength(value)}
      />
      <output>"{molar(student.hand.millimolar)} mol/L"</output>
    </div>
  </section>
}

view ToolIcon(tool: Tool) {
  match tool {
    :brine => <Icon name={icons.pipette}/>
    :syrup => <Icon name={icons.hexagon}/>
    :water => <Icon name={icons.droplet}/>
    :needle => <Icon name={icons.pin}/>
    :flame => <Icon name={icons.flame}/>
    :look => <Icon name={icons.microscope}/>
  }
}
