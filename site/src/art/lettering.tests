import test_tabs { BrowserTab, css }

// What the strokes that `Letters` drew in this element spell.
pub fn read_letters(tab: BrowserTab, selector: Str) -> Text {
  letters = List.filled_by(tab.count(css("{selector} > path")), at => {
    drawn = tab.attribute(css("{selector} > path:nth-child({at + 1})"), "d") else ""
    " ABCDEFGHIJKLMNOPQRSTUVWXYZ0123456789".bytes.first_where(letter => strokes(letter) == drawn)
      else panic("those strokes aren't a letter")
  })

  letters.utf8_lossy()
}
