// Cards for tests in which only the number of words matters.
import ./card { Card, Part }

fn blah(part: Part, words: Size) -> Card { Card(part, "blah ".repeat(words).trim()) }

pub fn beginning(words: Size) -> Card { blah(:beginning, words) }
pub fn middle(words: Size) -> Card { blah(:middle, words) }
pub fn ending(words: Size) -> Card { blah(:ending, words) }
