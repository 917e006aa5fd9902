// The buttons that copy the board to a file, and bring it back.
import browser
import icons { Icon }
import uploads
import ../lock { Key }
import ./removals
import ./saved

pub view Backup(desk_key: Key) {
  <button on.click={Files.download(File([saved.backup(desk_key)], "gravestone-board.json"))}>
    <Icon name={icons.save}/>"Save a backup"
  </button>
  <uploads.FileButton
    accept=".json"
    multiple={false}
    on.files={for file in value { removals.restore(desk_key, file) }}
  >
    "Restore a backup"
  </uploads.FileButton>
  <small class="muted">"The readings are kept only in this browser."</small>
}
