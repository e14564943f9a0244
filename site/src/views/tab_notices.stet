// Says when the plan below isn't the one that was opened in this tab.
import ../state

// The buttons go with their notice, so the answer takes the focus.
pub view TabNotices() {
  if state.is_link_damaged {
    <div class="tab-notice alert warning">
      <p role="alert">"That link is damaged, so the plan below isn't the link's."</p>
      <button
        class="screen-only"
        aria-label="Dismiss the warning about the link"
        on.click={
          Window.focus("answer")
          state.dismiss_link_warning()
        }
      >
        "Dismiss"
      </button>
    </div>
  }
}
