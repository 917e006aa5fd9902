// The way into the keeper's desk, and out of it.
import icons { Icon }
import ../lock
import ./form_dialog { FormDialog }
import ./saved
import ./visit

pub view KeeperButton() {
  var is_asking = false

  task withdraw_question {
    restart on visit.absences

    @is_asking = false
  }

  match visit.screen {
    :board => <button class="ghost" on.click={@is_asking = true}>
      <Icon name={icons.key_round}/>"Keeper's desk"
    </button>
    :desk(_) | :record(_, _) => <button class="primary" on.click={visit.leave()}>
      <Icon name={icons.lock}/>"Lock the desk"
    </button>
    else => {}
  }
  if @is_asking { <PassphraseDialog on.close={@is_asking = false}/> }
}

view PassphraseDialog(on.close) {
  var passphrase = ""
  var repeated = ""
  var problem = ""

  fn enter() {
    if not saved.has_keeper {
      @problem = problem_with(@passphrase, @repeated)
      if not @problem.is_empty() { return }
      saved.choose_passphrase(@passphrase)
    }

    if saved.unlock(@passphrase) is some(key) {
      on.close()
      visit.open_desk(key)
    } else {
      @problem = "That isn't the keeper's passphrase."
    }
  }

  <FormDialog
    title="The keeper's desk"
    problem={@problem}
    accept="Open the desk"
    on.accept={enter()}
    on.close={on.close()}
  >
    <p>
      "The desk shows every reading, so it's locked against visitors. "
      if not saved.has_keeper {
        "This board has no keeper yet. If that's you, choose a passphrase."
      }
    </p>
    <label>
      "Passphrase" <input type="password" autocomplete="off" autofocus value={edit @passphrase}/>
    </label>
    if not saved.has_keeper {
      <label>
        "Passphrase again" <input type="password" autocomplete="off" value={edit @repeated}/>
      </label>
      <small class="muted">"Don't let this browser save it, or visitors could use it too."</small>
    }
  </FormDialog>
}

fn problem_with(passphrase: Str, repeated: Str) -> Text {
  if passphrase.char_count() < lock.shortest_passphrase {
    return "Use at least {lock.shortest_passphrase} characters."
  }

  if passphrase == repeated { "" } else { "The two passphrases aren't the same." }
}
