// Capitals and digits in felt-tip, so that the headings match the map without loading a font.

// Each glyph is drawn in a box that's 6 wide and 10 high.
table strokes(letter: u8) -> Str {
  'A'  => "M0 10 3 0l3 10M1 7l4.4-.4"
  'B'  => "M.5 10V.2C6-.5 6 4 1.5 4.7 7.5 4.5 7 10.3.5 10"
  'C'  => "M5.6 1.2C-1.5-3.5-2 13.5 5.8 8.8"
  'D'  => "M.6 0v10M0 .3C8-.3 7.5 10 .3 10"
  'E'  => "M5.5 0 .6.3.4 10l5.3-.3M.6 5l4-.3"
  'F'  => "M5.7 0 .7.3.5 10M.6 5l4-.3"
  'G'  => "M5.4 1C-1-3-2 11 3.5 10Q6 9.5 5.8 5.6H3.4"
  'H'  => "M.4 0v10M5.5 0l.1 10M.4 5.3l5.2-.4"
  'I'  => "M3 .2v9.6M1 .3 5 0M1 10l4-.2"
  'J'  => "M5 0v7C5 11 .4 10.6.3 7.5"
  'K'  => "M.5 0v10M5.5 0 .8 5.5M2.2 4.4 5.8 10"
  'L'  => "M.8 0 .6 10l5-.3"
  'M'  => "M-.2 10 .5 0 3 6.5 5.5 0l.7 10"
  'N'  => "M.3 10 .5 0l5 10 .2-10"
  'O'  => "M3 0C-1 0-1 10 3 10S7 0 2.6.2"
  'P'  => "M.6 10V.2C7.5-.6 7.5 6 .8 5.8"
  'Q'  => "M3 0C-1 0-1 10 3 10S7 0 2.6.2M3.5 7.5l2.7 3"
  'R'  => "M.5 10V.2C7-.6 7 5.3 1.2 5.3L5.8 10"
  'S'  => "M5.3.8C0-1.8-1 3.8 3 4.9S6 12 .3 9"
  'T'  => "M0 .4 6 0M3 .3V10"
  'U'  => "M.4 0v6.5c0 4.8 5.2 4.8 5.2 0V0"
  'V'  => "M0 0l3 10L6 0"
  'W'  => "M-.4 0 1 10l2-6.5L5 10 6.4 0"
  'X'  => "M.3 0l5.4 10M5.6 0 .3 10"
  'Y'  => "M0 0l3 5.3L6 0M3 5.3V10"
  'Z'  => "M.4.3 5.6 0 .4 10l5.4-.3"
  '0'  => "M3 0C-.3 0-.3 10 3 10S6.3 0 2.8.1"
  '1'  => "M1.3 2 3.4 0l-.2 10"
  '2'  => "M.6 2.2C1.5-1.5 7 0 4.8 4L.5 10l5.3-.3"
  '3'  => "M.8.9C5.5-1.8 7 3.8 2.4 4.6 8 5 5.5 12.3.4 9"
  '4'  => "M4.5 10V0L0 7l6.2-.2"
  '5'  => "M5.3 0 1.2.2.8 4.4C7.5 2.2 7 12.6.5 9.2"
  '6'  => "M4.8 0C-.8 1.5-.5 10 3 10S6.8 2.5.8 5.7"
  '7'  => "M.3.3 5.7 0Q3 5 2.2 10"
  '8'  => "M3 4.6C-.5 3 .5 0 3 0s3.5 3 0 4.6S0 10 3 10s3.8-3.8 0-5.4"
  '9'  => "M5.2 4.3C-.8 7.5-.5 0 3 0s3.8 8.5-1.6 10"
  else => ""
}

// The strokes alone, for use inside another drawing.
pub view Letters(text: Str) {
  capitals = text.upper_ascii()

  for index, letter in capitals.bytes key index {
    <path transform="translate({9 * index} 0) rotate({index * 7 % 5 - 2} 3 5)" d={strokes(letter)}/>
  }
}

pub view Lettering(text: Str) {
  width = 9 * text.size

  <svg
    class="lettering"
    viewBox="-1.5 -1.5 {width} 13"
    style.width="{F64(width) / 13.0}em"
    aria-hidden="true"
  >
    <Letters text={text}/>
  </svg>
  <span class="sr-only">{text}</span>
}
