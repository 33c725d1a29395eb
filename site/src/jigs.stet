// The page shows your own jig, or else a friend's, with yours set aside. Yours is saved in the
// browser, and theirs is only kept in the address.
import ./plank { Plank }

pub data Jigs { shown: Plank, set_aside: Plank? = none }

pub fn Jigs.own(self) -> Plank { @set_aside else @shown }

pub fn Jigs.is_showing_friends(self) -> Bool { @set_aside is not none }

// If your own jig is bare, there's nothing to lose, so a friend's isn't kept apart from it.
pub fn Jigs.are_two(self) -> Bool { @set_aside is some(own) and own.scribbles.size > 0 }
