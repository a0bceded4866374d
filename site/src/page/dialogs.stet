// Which dialog is open. Each is modal, so there's never more than one.
import ../world/reading { Reading }

// `start` is the card that the logbook opens at.
pub type Dialog = routes | help | logbook(start: Reading)

pub var current: Dialog? = none
pub live is_logbook_open = @current is some(:logbook(_))

pub fn open(dialog: Dialog) { @current = dialog }

pub fn close() { @current = none }
