// What's wrong with one of the surveyor's files.

// `row` counts the file's lines, from 1.
pub data Mistake { row: Int, message: Text }
