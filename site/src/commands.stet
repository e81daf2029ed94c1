// The keyboard's shortcuts, and the help that lists them.
import widgets/dialog
import widgets/shortcuts { Command }
import ./desk { Tool }
import ./meeting
import ./panel/agenda { FirstSteps }

type Wish = pick_up(Tool) | turn_page(Int) | show_all | undo | redo | help

const commands: List<Command<Wish>> = [
  Command { id: :pick_up(:inspect), label: Tool.inspect.label, keys: "i" },
  Command { id: :pick_up(:boundary), label: Tool.boundary.label, keys: "b" },
  Command { id: :pick_up(:section), label: Tool.section.label, keys: "n" },
  Command { id: :turn_page(1), label: "Next section", keys: "j" },
  Command { id: :turn_page(-1), label: "Previous section", keys: "k" },
  Command { id: :show_all, label: "All sections", keys: "escape" },
  Command { id: :undo, label: "Undo", keys: "mod+z" },
  Command { id: :redo, label: "Redo", keys: "mod+shift+z" },
  Command { id: :help, label: "Help", keys: "?" },
]

var listener = shortcuts.Listener()
var shows_help = false

pub fn open_help() { @shows_help = true }

pub fn press(key: KeyEvent) {
  // Escape would take a field away before what's typed in it had been recorded.
  if key.in_text_field { return }
  wish = @listener.press(key, commands) else return
  match wish {
    :pick_up(tool) => desk.pick_up(tool)
    :turn_page(step) => desk.turn_page(step)
    :show_all => desk.close_section()
    :undo => meeting.step_back()
    :redo => meeting.step_forward()
    :help => open_help()
  }
}

pub view Help() {
  if not @shows_help { return }
  <dialog.Dialog class="help" aria-label="How it works" on.close={@shows_help = false}>
    <FirstSteps/>
    <p>
      "Color passes through junctions, and through any valve that has no boundary, even a closed one. It never passes between pipes that only cross. If two colors meet, the route between them is traced in red."
    </p>
    <shortcuts.Sheet commands={commands}/>
    <footer><button on.click={@shows_help = false}>"Close"</button></footer>
  </dialog.Dialog>
}
