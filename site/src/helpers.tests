import ./script { Script }

pub fn written(text: Str) -> Script { script.parse(text) else panic("not a script: {text}") }
