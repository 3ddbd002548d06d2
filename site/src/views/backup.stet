// Taking the kitchen out of this browser, bringing one in, and starting over.
import browser
import icons { Icon }
import json
import router
import uploads
import widgets/dialog
import widgets/toasts
import ../rules/kitchen { Kitchen }
import ../rules/sample
import ../state

pub view Backup() {
  <section>
    <div class="section-head">
      <hgroup>
        <h2>"This kitchen's data"</h2>
        <p>
          "It's kept only in this browser. Download a copy to keep it safe, or to move it to another device."
        </p>
      </hgroup>
    </div>
    <div class="row">
      <button on.click={download()}><Icon name={icons.download}/>"Download a copy"</button>
      <uploads.FileButton
        accept=".json,application/json"
        multiple={false}
        on.files={for file in value { open_file(file) }}
      >
        <Icon name={icons.folder_open}/>"Open a copy"
      </uploads.FileButton>
      <button class="ghost" on.click={replace_with(sample.around(state.today), "the sample")}>
        "Load the sample"
      </button>
      <button class="ghost danger" on.click={replace_with(Kitchen(), "an empty kitchen")}>
        "Start an empty kitchen"
      </button>
    </div>
  </section>
}

// Says why the sample is showing, until something has been saved.
pub view Welcome(is_first_screen: Bool) {
  fn start_own() {
    state.replace_kitchen(Kitchen())
    router.push("?screen=kitchen")
  }

  if state.is_unreadable {
    <p class="alert warning screen-only" role="alert">
      "The kitchen that was saved in this browser can't be read, so this is the sample. If you have a copy, open it from the Manager screen."
    </p>
  } else if state.is_sample and is_first_screen {
    <p class="welcome screen-only">
      <span>
        <strong>"Who should have washed the mixer guard? "</strong>
        "Tenants book their hours and what they'll use, and each cleaning job gets an owner. This is a sample to play with."
      </span>
      <button class="small" on.click={start_own()}>"Start my own kitchen"</button>
    </p>
  }
}

fn download() {
  Files.download(File([json.encode(state.current)], "kitchen-{state.today}.json"))
}

action open_file(file: File) {
  queue if running

  text = await Files.read_text(file) else ""
  opened = json.try_decode<Kitchen>(text) else return toasts.show(
    "That file isn't a copy of a kitchen, so nothing has changed.",
    kind: :error,
  )

  replace_with(opened, "the one in that file")
}

action replace_with(replacement: Kitchen, what: Text) {
  skip if running

  question = "Replace this kitchen with {what}?"
  detail = "Its outline, tenants and shifts will go. Undo goes back only 50 changes, and only until you leave this page, so download a copy to keep them."
  if not await dialog.confirm(
    question,
    detail: detail,
    accept: "Replace it",
    is_destructive: true,
  ) {
    return
  }

  state.replace_kitchen(replacement)
}
