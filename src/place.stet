// Where something was written, so that a message can point to it.

pub data Place { file: Text, line_number: Int }

pub fn Place.text(self) -> Text { "{@file}:{@line_number}" }
