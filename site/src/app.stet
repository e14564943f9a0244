import widgets/dialog
import widgets/toasts
import widgets/tooltips
import ./sharing
import ./state/earlier_plans
import ./state/saved
import ./views/answer { Answer }
import ./views/inputs { Inputs }
import ./views/margins { Margins }
import ./views/settings_map { SettingsMap }
import ./views/side_view { SideView }
import ./views/tab_notices { TabNotices }
import ./views/toolbar { Toolbar }
import ./views/ways_panel { WaysPanel }

with sharing.Copier = sharing.BrowserCopier {}

// An earlier plan is only removed after asking.
claim before earlier_plans.forget(_) { dialog.confirm returned true }

view Page() {
  <div class="page">
    <header class="masthead">
      <hgroup>
        <h1>"A Kiosk Everyone Can Reach"</h1>
        <p>
          "Find a screen height and tilt that standing and seated travelers can all see and touch."
        </p>
      </hgroup>
      <Toolbar/>
    </header>
    <main class="results">
      if saved.is_unreadable {
        <p class="alert warning">
          "The plan saved in this browser couldn't be read, so this is an example."
        </p>
      }
      <TabNotices/>
      <Answer/>
      <WaysPanel/>
      <a class="button jump" href="#measurements">"Enter your measurements ↓"</a>
      <div class="pictures">
        <SideView/>
        <SettingsMap/>
      </div>
      <Margins/>
      <small class="muted">
        "This is a geometric model, and not a check against any accessibility standard. It doesn't "
        "check knee room, and the sample travelers are made up. Try a mock-up with real people."
      </small>
    </main>
    <Inputs/>
  </div>
  <dialog.ConfirmDialog/>
  <toasts.ToastList/>
  <tooltips.Tooltips/>
}
