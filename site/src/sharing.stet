// Passes a plan on in a link. It goes after the #, which a browser doesn't send to the site's host.
import browser
import json
import router
import widgets/toasts
import ./roster { read_plan }
import ./state
import ./state/notices

// A test can't make the browser's clipboard refuse, so it takes this port's place instead.
pub port Copier {
  put(link: Str) within forever -> copied | refused
}

pub data BrowserCopier {}

pub BrowserCopier is Copier {
  fn put(self, link: Str) -> Copier.put {
    if await Clipboard.write(link) { :copied } else { :refused }
  }
}

pub action copy_link() {
  skip if running

  link: Href = "#plan={json.encode(state.plan)}"
  if await Copier.put("{window.location.href.cut('#').0}{link}") is :copied {
    toasts.show("Copied a link to this plan.", kind: :success)
  } else {
    toasts.show("This browser wouldn't copy the link.", kind: :error)
  }
}

task open_link {
  restart on router.url

  text = copy (router.fragment().strip_prefix("plan=") else return)
  if read_plan(text) is some(shared) {
    state.open(shared)
    toasts.show("Opened the link's plan. If it replaced one of yours, that's under Earlier plans.")
  } else {
    notices.warn_of_damaged_link()
  }

  // Otherwise a reload would put the link's plan back over later edits.
  router.replace("/")
}
