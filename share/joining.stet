// A second account would be a second ballot, so a clerk has to invite each member.
pub const anyone_may_join = false
