// A console for the half hour in which a church's parking lot turns over.
import extra/zoomable { Zoomable }
import widgets/dialog
import widgets/toasts
import widgets/tooltips
import ./census { Census }
import ./dialogs/help { Help }
import ./dialogs/modal
import ./dialogs/report { Report }
import ./dialogs/sunday_picker { SundayPicker }
import ./keys
import ./map/hand
import ./map/lot_map { LotMap }
import ./panel/panel { Panel }
import ./plan/new_step { NewStep }
import ./plan/retime { Retime }
import ./sheet/sheet { Sheet }
import ./top_bar { TopBar }

view Page() {
  <div
    class="console"
    on.keydown={if event.key == "Escape" { hand.cancel() } else { keys.press(event) }}
  >
    <TopBar/>
    <main class="stage">
      // A second finger on the map cancels a drag. The press that picks a piece up stops at that
      // piece, so only another one gets as far as the frame.
      <Zoomable label="Map" most={4.0} class="map-frame" on.pointerdown={hand.cancel()}>
        <LotMap/>
      </Zoomable>
      <Census/>
    </main>
    <Panel/>
    match modal.shown {
      some(:sundays) => <SundayPicker/>
      some(:report) => <Report/>
      some(:help) => <Help/>
      some(:new_step) => <NewStep/>
      some(:retime(index)) => <Retime index={index}/>
      some(:sheet) => <Sheet/>
      none => {}
    }
    <dialog.ConfirmDialog/>
    <toasts.ToastList/>
    <tooltips.Tooltips/>
  </div>
}
