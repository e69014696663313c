// A few words about a day, such as "fever". They stand beside its row, and affect nothing else.

pub data Remark { file: Text, line_number: Int, day: Int, text: Text }
