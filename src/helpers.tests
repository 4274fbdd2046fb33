import time { Date }

pub fn day(text: Str) -> Date {
  Date.parse(text) else panic("a test has a date that doesn't exist")
}

pub const header = "date,tenant,event,unit,to_unit,rent,anchor\n"
