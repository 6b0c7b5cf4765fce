// The ids of a bill's elements that one file draws and another sends the focus to, or scrolls to.
pub const papers = "papers"
pub const claimant = "claimant"
pub const glass = "glass"
pub const worksheet = "worksheet"
pub const pinboard = "pins"
pub const theory = "theory"
pub const cards = "cards"
pub const perform = "perform"
