// What the tests in this folder share. They all ask that the user never loses her own piece.
import test_tabs { BrowserTab }
import ../helpers { click_all }

// The opening piece, made Smoky and with beat 2 locked.
pub const her_piece = "smoky.lively.7.753163353453.kMeibhfgeijh"

pub fn make_hers(tab: BrowserTab) { click_all(tab, ["Smoky", "Lock beat 2"]) }

pub const friends_link = "/?piece=fiery.easy.5.5313.hfgi"
