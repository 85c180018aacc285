// What README.md tells users.

const readme: [u8] = embed "../../README.md"

// Where a right answer would surprise a user, its test also checks that they're warned.
pub fn readme_says(words: Str) -> Bool { readme.contains(words) }
