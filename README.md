# forgiving
A Stet package that tells a language learner's small typo from a different real word.
