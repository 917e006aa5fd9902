import widgets/dialog
import widgets/toasts
import ./ui/columns { Columns }
import ./ui/comparison { Comparison }
import ./ui/desk { Desk }
import ./ui/discreet_notices { DiscreetNotices }
import ./ui/keeper_button { KeeperButton }
import ./ui/reading_screen { ReadingScreen }
import ./ui/record_screen { RecordScreen }
import ./ui/saved
import ./ui/visit
import ./ui/welcome { Welcome }

// Readings are only ever removed after the keeper has said yes.
claim before saved.remove(_, _) { dialog.confirm returned true }
claim before saved.replace_board(_, _) { dialog.confirm returned true }

view Page() {
  <div id="top" class="page">
    <header class="masthead">
      <span class="title">"Gravestone Reading Board"</span>
      <KeeperButton/>
    </header>
    if saved.has_unsaved_work {
      <p class="alert danger unsaved" role="alert">
        "Some changes couldn't be saved on this device, and a reload would lose them. Visitors, please tell the keeper. Keeper, please save a backup."
      </p>
    }
    if saved.warns_of_damage {
      <p class="alert warning" role="alert">
        "The saved board couldn't be read, so these are the invented stones. Please tell the keeper, who can restore a backup."
        if visit.screen is :desk(key) {
          " " <button on.click={saved.dismiss_warning(key)}>"Dismiss this warning"</button>
        }
      </p>
    }
    <DiscreetNotices/>
    <main id="screen" tabindex="-1"><Screen/></main>
    <dialog.ConfirmDialog/>
    <toasts.ToastList/>
  </div>
}

view Screen() {
  match visit.screen {
    :board => {
      <Welcome/>
      <Columns/>
    }
    :reading(id) => if saved.card(id) is some(card) {
      <ReadingScreen key={id} card={card}/>
    } else {
      <StoneIsGone/>
    }
    :comparing(receipt) => if saved.card(receipt.id) is some(card) {
      <Comparison card={card} receipt={receipt}/>
    } else {
      <StoneIsGone/>
    }
    :desk(key) => <Desk desk_key={key}/>
    :record(key, id) => if saved.record(key, id) is some(record) {
      <RecordScreen desk_key={key} record={record}/>
    } else {
      <StoneIsGone/>
    }
  }
}

// The keeper can remove a stone in another tab while someone has its card.
view StoneIsGone() {
  <div class="empty">
    <p>"The keeper has taken this stone off the board."</p>
    <button on.click={visit.leave()}>"Back to the board"</button>
  </div>
}
