import browser
import icons { Icon }
import ../bench

fn download_text() {
  text = bench.unreadable_text() else return bench.tell(:changed_elsewhere)
  Files.download(File([text], "Unreadable job.json"))
}

// Says that the saved job couldn't be read, and hands it back.
pub view UnreadableNotice() {
  <div class="alert danger" role="alert">
    <div class="row">
      <p>
        "The saved job couldn't be read, so this is the example. "
        "Download its text before you change anything, since a change replaces it."
      </p>
      <button class="small no-print" on.click={download_text()}>
        <Icon name={icons.download}/>"Download the saved text"
      </button>
    </div>
  </div>
}
