// The stages of making a lesson, each of which is a tab.
pub type Stage = record | tidy | share
