import browser
import extra/panes { Pane, Panes }
import widgets/dialog
import widgets/toasts
import widgets/tooltips
import ./commands
import ./coverage { Coverage }
import ./diagram/diagram { Diagram }
import ./header { Header }
import ./leaving
import ./meeting
import ./panel/panel { Panel }
import ./panel/set_aside
import ./pressing
import ./refused
import ./toolbar { Toolbar }
import ./worksheets/preview

// No other code can take a refused review from the browser. A save only moves it to another key.
claim never uses Storage.set except [refused.discard, meeting.save]

const layout = [
  Pane { label: "Drawing", least: 480 },
  Pane { label: "Review", size: 390, least: 340, most: 640 },
]

const narrow_window = "(max-width: 900px)"

var is_narrow = Window.matches_media(narrow_window)

task follow_window {
  loop {
    await Window.wait_for(["resize"])
    if @is_narrow == Window.matches_media(narrow_window) { continue }

    // The other layout has a panel of its own, with new fields.
    leaving.record_typing()
    await next_draw()
    @is_narrow = Window.matches_media(narrow_window)
  }
}

view Page() {
  <div class="app" on.mount={pressing.watch(element)} on.keydown={commands.press(event)}>
    <Header/>
    <main>
      if @is_narrow {
        <Desk/>
        <Panel/>
      } else {
        <Panes panes={layout}>
          view pane(index) {
            if index == 0 { <Desk/> } else { <Panel/> }
          }
        </Panes>
      }
    </main>
    if preview.is_open { <preview.Preview/> }
    <set_aside.ReasonDialog/>
    <commands.Help/>
    <dialog.ConfirmDialog/>
    <toasts.ToastList/>
    <tooltips.Tooltips/>
  </div>
}

view Desk() {
  <div class="desk"><Toolbar/><Diagram/><Coverage/></div>
}
