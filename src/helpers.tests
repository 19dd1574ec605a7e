import time { Date }
import ./money { Rate }

pub fn percent(text: Str) -> Rate { Rate.read(text) else panic("that's a rate") }
pub fn day(text: Str) -> Date { Date.read(text) else panic("that's a date") }
