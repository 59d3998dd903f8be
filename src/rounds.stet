// The keeper works in rounds. In each, it polls the devices, decides, and sends its requests.

// This is also how many new readings a round has from each meter.
pub const round_seconds = 5

pub const round_length = 1s * round_seconds
