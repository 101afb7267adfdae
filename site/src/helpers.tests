import ./number { Number }

pub fn coins(text: Str) -> Number { Number.parse(text) else panic("{text} isn't a number") }
