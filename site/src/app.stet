// The Flush Tally: a tally for the morning mushroom pick.
import widgets/dialog
import widgets/toasts
import ./views/pick { Pick }

view Page() {
  <div class="almanac light">
    <h1>"The Flush Tally"</h1>
    <main><Pick/></main>
    <dialog.ConfirmDialog/>
    <toasts.ToastList/>
  </div>
}
