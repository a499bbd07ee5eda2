// Every kind of tile is drawn in its own black, which is a mixture of two dyes. Four dyes make
// exactly six pairs, so each dye is in three kinds, and some of those are real and some aren't.

pub type Dye = violet | blue | yellow | red

// What a tile looks like.
pub type Drawing = lake | forest | town

// What a tile is. The last three are mirages, which can hide under any drawing.
pub table Kind | label: Str | first: Dye | second: Dye | is_real: Bool {
  lake         | "Lake"     | :violet    | :blue       | true
  forest       | "Forest"   | :blue      | :yellow     | true
  town         | "Town"     | :yellow    | :red        | true
  dunes        | "Dunes"    | :violet    | :yellow     | false
  salt         | "Salt pan" | :blue      | :red        | false
  stones       | "Stones"   | :violet    | :red        | false
}

// What a drawing is when it's honest.
pub table real_kind(drawing: Drawing) -> Kind {
  :lake   => :lake
  :forest => :forest
  :town   => :town
}

pub fn Kind.has_dye(self, dye: Dye) -> Bool { @first == dye or @second == dye }

pub fn Kind.can_look_like(self, drawing: Drawing) -> Bool {
  not @is_real or self == real_kind(drawing)
}

// Every kind has a mixture of its own.
claim every kind: Kind {
  every other: Kind {
    (other.has_dye(kind.first) and other.has_dye(kind.second)) == (other == kind)
  }
}
