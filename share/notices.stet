// What the server and the page both tell a player, in the same words.

pub const removal_notice = "The host removed you from this game."
