// What the tests in this folder share. They all ask that the user never loses her own piece.
import test_tabs { BrowserTab, css, open_tab }
import ../helpers { click_all, click_if_offered }

// The opening piece, made Smoky and with beat 2 locked.
pub const her_piece = "smoky.lively.7.753163353453.kMeibhfgeijh"

pub fn make_hers(tab: BrowserTab) { click_all(tab, ["Smoky", "Lock beat 2"]) }

pub const friends_link = "/?piece=fiery.easy.5.5313.hfgi"

// What she may do in a random session. Each session draws its own, and has its own expectations.
// links.tests generates these, so a tenth would make its rarer runs of steps rarer still.
pub type Step = change | undo | redo | keep | perform | remove | reload | visit | reopen

// A step, with the button that makes the change, the place from 1 of the card to perform or remove,
// or the address to visit or reopen.
pub data Move { step: Step, button: Text = "Regrow", card: Int = 1, address: Text = "/" }

// Undo, Redo or a card that the page doesn't offer is passed over.
pub fn make_move(edit tab: BrowserTab, move: Move) {
  card = ".shelf li:nth-child({move.card})"
  match move.step {
    :change => tab.click(move.button)
    :undo => click_if_offered(tab, "Undo")
    :redo => click_if_offered(tab, "Redo")
    :keep => tab.press("k")
    :perform => click_if_offered(tab, css("{card} .perform"))
    :remove => click_if_offered(tab, css("{card} .icon"))
    :reload => tab.reload()
    :visit => tab.visit(move.address)
    :reopen => {
      tab.close()
      tab = open_tab(move.address)
    }
  }
}
