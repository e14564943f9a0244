// Says when the plan below isn't the one that was opened in this tab.
import ../state/notices
import ./answer { focus_answer }

pub view TabNotices() {
  if notices.is_link_damaged {
    <Notice
      text="That link is damaged, so the plan below isn't the link's."
      dismiss_label="Dismiss the warning about the link"
      on.dismiss={notices.dismiss_link_warning()}
    />
  }
  if notices.is_plan_swapped {
    <Notice
      text="Another tab opened a different plan, so this isn't the one you had here."
      dismiss_label="Dismiss the notice about another tab"
      on.dismiss={notices.adopt_saved_plan()}
    >
      <button
        class="primary"
        on.click={
          focus_answer()
          notices.bring_own_plan_back()
        }
      >
        "Bring mine back"
      </button>
    </Notice>
  }
}

view Notice(text: Str, dismiss_label: Str, on.dismiss, children: view() = view() {}) {
  <div class="tab-notice alert warning">
    <p role="alert">{text}</p>
    <div class="row screen-only">
      children()
      <button
        aria-label={dismiss_label}
        on.click={
          focus_answer()
          on.dismiss()
        }
      >
        "Dismiss"
      </button>
    </div>
  </div>
}
