import test_tabs { BrowserTab, css }

pub fn spell(tab: BrowserTab, word: Str) {
  for letter in word.lower_ascii().chars { tab.press("{letter}") }
}

pub fn weld(tab: BrowserTab, pipes: [Str]) {
  for word in pipes {
    spell(tab, word)
    tab.press("enter")
  }
}

pub fn bench(tab: BrowserTab) -> Text { tab.texts(css(".laid-out .piece")).join("") }

pub fn reading(tab: BrowserTab) -> Text { tab.texts(css(".reading")).join("") }

pub fn cards(tab: BrowserTab) -> List<Text> { tab.texts(css(".stand .note")) }

pub fn pipes(tab: BrowserTab) -> List<Text> { tab.texts(css(".stand .word")) }

pub fn pile(letter: Str) -> Text { css(".pile[data-letter={letter}]") }
