// An axis is following while the data steers it, and inspecting once the person has set it.
pub type Mode = following | inspecting
