// The keeper's actions that lose readings, each of which asks first.
import browser
import json
import widgets/dialog
import widgets/toasts
import ../board { Board }
import ../lock { Key }
import ./saved
import ./visit

// An action outlives its screen. So if the desk locks itself, an open question has to be withdrawn,
// or the next visitor could answer it.
task withdraw_questions {
  restart on visit.screen

  remove_stone.stop()
  clear_invented.stop()
  restore.stop()
}

pub action remove_stone(key: Key, id: Int, plot: Text) {
  skip if running

  if await is_sure("Remove stone {plot}?", "Its readings go with it.", "Remove it") {
    saved.remove(key, [id])
    visit.open_desk(key)
  }
}

pub action clear_invented(key: Key, ids: List<Int>) {
  skip if running

  detail = "Their readings go with them. Your own stones stay."
  if await is_sure("Clear away the invented stones?", detail, "Clear them away") {
    saved.remove(key, ids)
  }
}

pub action restore(key: Key, file: File) {
  skip if running

  text = await Files.read_text(file) else ""
  board = json.try_decode<Board>(text) else {
    toasts.show("That file isn't a backup of this board, so nothing has changed.", kind: :error)
    return
  }

  detail =
    "Any readings, closures and changes of name that were made since the backup will be lost."
  if await is_sure("Replace the board with this backup?", detail, "Replace it") {
    saved.replace_board(key, board)
    toasts.show("The backup has been restored.", kind: :success)
  }
}

fn is_sure(question: Str, detail: Str, accept: Str) -> Bool {
  await dialog.confirm(question, detail: detail, accept: accept, is_destructive: true)
}
