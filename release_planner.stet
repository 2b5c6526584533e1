// Chooses which proposed changes to test together on scarce rigs, and which to release.

pub module

import ./planning/backlog

pub type Risk = backlog.Risk

pub type Priority = backlog.Priority

pub type Change = backlog.Change
