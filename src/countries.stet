// The countries at the summit. A title has to fit in 14 columns, and a hat in 5. A shade is one of
// the terminal's 256 colors.

pub table Country | title: Str      | hat: Str | shade: u8 {
  vostrania       | "Vostrania"     | "_▄█▄_"  | 167
  upper_ulk       | "Upper Ulk"     | " ▟█▙ "  | 110
  lower_ulk       | "Lower Ulk"     | " ▜█▛ "  | 73
  pomerell        | "Pomerell"      | "▄███▄"  | 175
  san_tedio       | "San Tedio"     | "▂▄▄▄▂"  | 179
  drizzlemark     | "Drizzlemark"   | "▗▄▆▄▖"  | 67
  quibbland       | "Quibbland"     | " ▚▄▞ "  | 107
  outer_moot      | "Outer Moot"    | "▙▄▄▄▟"  | 137
  bravado         | "Costa Bravado" | "▄▟█▙▄"  | 209
  snubia          | "Snubia"        | " ▐█▌ "  | 140
  grudgistan      | "Grudgistan"    | "▓▓▓▓▓"  | 131
  ennuy           | "Ennuy"         | "▗▄▄▟▘"  | 103
  haggleburg      | "Haggleburg"    | "▙▟▄▙▟"  | 178
  the_dithers     | "The Dithers"   | " ▄▀▄ "  | 79
}

expect Country.all.all(country => country.title.size <= 14 and country.hat.char_count() == 5)
