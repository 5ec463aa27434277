// Trains and lines that the tests share.
import ./line { Line }
import ./train { Train }

pub const train_json: [u8] = embed "../samples/train.json"
pub const line_json: [u8] = embed "../samples/line.json"

pub fn sample_train() -> Train { train.parse(train_json) }
pub fn sample_line() -> Line { line.parse(line_json) }
