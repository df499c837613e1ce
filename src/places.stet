// Where and when a record was heard.
import ./timestamps { Time }

// `line` is the record's first.
pub data Place { file: Text, line: Int, time: Time? }
