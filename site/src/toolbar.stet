import icons { Icon }
import ./desk { Tool }

pub view Toolbar() {
  <div class="toolbar">
    <div class="segmented" role="group" aria-label="Tools">
      for tool in Tool.all {
        <button aria-pressed={desk.tool == tool} on.click={desk.pick_up(tool)}>
          match tool {
            :inspect => <Icon name={icons.map_pin}/>
            :boundary => <Icon name={icons.circle_slash}/>
            :section => <Icon name={icons.highlighter}/>
          }
          {tool.label}
        </button>
      }
    </div>
    <p class="hint muted">{desk.tool.hint}</p>
  </div>
}
