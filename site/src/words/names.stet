// Invented names. A town's comes from its site, so it keeps that name when it returns as a mirage.
import ../rules/grid { Spot }

const starts: List<Text> = ["Ama", "Belu", "Chandi", "Ilu", "Kesa", "Mara", "Nili", "Oru", "Tava"]
const ends: List<Text> = ["pur", "dal", "kot", "mesh", "vari", "nad", "sund"]

pub fn town(seed: u32, site: Spot) -> Text {
  // The lists' sizes share no factor, so every site on a continent gets a different name.
  number = Int(seed) + 3 * site.row + site.column / 2
  starts[number % starts.size] + ends[number % ends.size]
}
