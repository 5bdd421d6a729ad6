// The words, with a bar between them.
fn divided(sentence: Str) -> Text { words_of(sentence).map(word => word.text).join("|") }

test divided {
  ""                         => ""
  " ?! "                     => ""
  "Le  chat\tmange.\n"       => "Le|chat|mange"
  "l'eau l’eau lʼeau"        => "l|eau|l|eau|l|eau"
  "peut-être—a_b"            => "peut|être|a|b"
  "«\u{a0}oui\u{202f}» (no)" => "oui|no"
  "¿Qué? 你好，世界。"       => "Qué|你好|世界"
  "2+2 = 4€"                 => "2+2|=|4€"
  "3,5 1.000.000 12:30 ٣٫٥"  => "3,5|1.000.000|12:30|٣٫٥"
  "3,,5 3, 5 3 ,5"           => "3|5|3|5|3|5"
  "3,a a,5 ,5 3,"            => "3|a|a|5|5|3"
  "m²,5"                     => "m²|5"
  "pois\u{ad}son"            => "pois\u{ad}son"
  "\u{feff}le\u{200b} chat"  => "\u{feff}le\u{200b}|chat"
  "le \u{200b}\u{ad} chat"   => "le|chat"
  "\u{200b}.\u{200b}"        => ""
  "3\u{200b},\u{ad}5"        => "3\u{200b},\u{ad}5"
  "3,\u{200b},5"             => "3|5"
  "-5 (-3,5) -٣ -2e"         => "-5|-3,5|-٣|-2e"
  "chat-5 3-5 m²-5 x=-5"     => "chat|5|3-5|m²|5|x=|5"
  "--5 3--5 3,-5 10%-20%"    => "-5|3|-5|3|-5|10|-20"
  "- 5 -a -,5 -² 5- -"       => "5|a|5|²|5"
  "–5 ‐5 −5"                 => "5|5|−5"
  "\u{200b}-\u{ad}5"         => "\u{200b}-\u{ad}5"
  "chat\u{200b}-5"           => "chat\u{200b}|5"
}

test "a word starts at a byte, and not at a letter" {
  expect words_of("l’élève \u{200b}boit").map(word => word.start) == [0, 4, 12]
}

test "each word is where it says it is, and is one word alone" (sentence: Text) {
  for word in words_of(sentence) {
    expect sentence[word.start..].starts_with(word.text)
    expect words_of(word.text) == [Written { text: word.text, start: 0 }]
  }
}

// The compounds, with a bar between them, and each with its number of words.
fn compounds(sentence: Str) -> Text {
  compounds_of(sentence).map(one => "{one.text}:{one.words.size}").join("|")
}

test compounds {
  ""                       => ""
  "le chat"                => ""
  "I wouldn't go."         => "wouldn't:2"
  "a’b a‘b aʼb a-b"        => "a’b:2|a‘b:2|aʼb:2|a-b:2"
  "qu'est-ce, a-t-il"      => "qu'est-ce:3|a-t-il:3"
  "'tis dogs' 'can't' -a-" => "can't:2"
  "a''b a--b a' b a -b"    => ""
  "a–b a‐b a_b a.b"        => ""
  "a--5"                   => "a--5:2"
  "3-5 covid-19"           => "covid-19:2"
  "a\u{ad}'\u{200b}b"      => "a\u{ad}'\u{200b}b:2"
  "a'\u{200b}'b"           => ""
}
