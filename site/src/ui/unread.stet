// Says that the saved street couldn't be read, and offers what was saved.
import ./saving

pub view UnreadNotice() {
  if saving.unread is some(text) {
    <div class="alert warning notice">
      <p role="alert">"Your saved street couldn't be read, so this is the opening one."</p>
      <button
        class="small"
        on.click={Files.download(Files.from_bytes("street-unread.txt", "text/plain", text))}
      >
        "Download what was saved"
      </button>
      <button class="small ghost" on.click={saving.dismiss_unread()}>"Dismiss"</button>
    </div>
  }
}
