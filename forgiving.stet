// Tells a language learner's small typo from a different real word.

pub module
