// The tea towel. While it's down over the meters, there's only the sound to go by.

pub var is_down = false

pub fn lower() { @is_down = true }

pub fn lift() { @is_down = false }
