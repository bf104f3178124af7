// The writer's chapter, and all that's worked out from it.
import ./abbreviations { Abbreviations }
import ./cave as caves

const sample: Str = embed "sample.txt"

pub var text: Text = sample

pub live cave = caves.grow(@text.char_list(), Abbreviations(abbreviations.usual))
