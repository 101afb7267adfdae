// A number of things, such as steps, tools or gems.
pub type Count = Int where it >= 0
