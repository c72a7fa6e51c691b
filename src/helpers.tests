import ./fraction { Chance }

pub fn chance(text: Str) -> Chance { fraction.read_chance(text) else panic("that's a chance") }
