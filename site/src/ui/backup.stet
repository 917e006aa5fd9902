// The buttons that copy the board to a file, and bring it back.
import browser
import icons { Icon }
import json
import uploads
import widgets/dialog
import widgets/toasts
import ../board { Board }
import ../lock { Key }
import ./saved

pub view Backup(desk_key: Key) {
  action restore(file: File) {
    skip if running

    text = await Files.read_text(file) else ""
    board = json.try_decode<Board>(text) else {
      toasts.show("That file isn't a backup of this board, so nothing has changed.", kind: :error)
      return
    }

    is_sure = await dialog.confirm(
      "Replace the board with this backup?",
      detail: "Any readings that were made since the backup will be lost.",
      accept: "Replace it",
      is_destructive: true,
    )
    if is_sure {
      saved.replace_board(desk_key, board)
      toasts.show("The backup has been restored.", kind: :success)
    }
  }

  <button on.click={Files.download(File([json.encode(saved.board)], "gravestone-board.json"))}>
    <Icon name={icons.save}/>"Save a backup"
  </button>
  <uploads.FileButton
    accept=".json"
    multiple={false}
    on.files={for file in value { restore(file) }}
  >
    "Restore a backup"
  </uploads.FileButton>
  <small class="muted">"The readings are kept only in this browser."</small>
}
