// The nursery's catalog. Every tree in it is made up, and every figure is for a mature tree.
import ./meters { Meters }

// How much salt a tree tolerates, from least to most.
pub type Salt = low | moderate | high | extreme

// `width` is the crown's diameter, and `base` and `top` are the heights of its two ends. `roots` is
// how far the roots reach from the trunk, and `strip` is the narrowest strip that holds their
// flare. `soil` is in cubic meters, `liters` is for an average day, and `years` is the time to full
// size.
pub table Species | label: Str | width: Meters | base: Meters | top: Meters | roots: Meters
    | strip: Meters | soil: Int | liters: Int | salt: Salt | years: Int {
  wadi_parasol     | "Wadi Parasol"     | 10.0 | 3.0  | 7.0  | 3.5 | 1.5 | 22 | 70  | :high     | 22
  majlis_dome      | "Majlis Dome"      | 9.0  | 2.6  | 10.0 | 4.0 | 1.8 | 28 | 130 | :moderate | 18
  shamal_spire     | "Shamal Spire"     | 4.0  | 2.4  | 13.0 | 2.0 | 1.0 | 10 | 45  | :high     | 14
  copper_flame     | "Copper Flame"     | 11.0 | 3.2  | 8.5  | 4.0 | 2.0 | 32 | 170 | :low      | 12
  sabkha_feather   | "Sabkha Feather"   | 6.0  | 2.4  | 7.5  | 2.5 | 1.2 | 12 | 25  | :extreme  | 15
  barjeel_palm     | "Barjeel Palm"     | 5.5  | 8.0  | 12.0 | 1.5 | 1.0 | 6  | 110 | :high     | 25
  oryx_thorn       | "Oryx Thorn"       | 7.0  | 2.5  | 5.5  | 3.0 | 1.2 | 14 | 20  | :high     | 30
  falaj_lantern    | "Falaj Lantern"    | 6.5  | 2.6  | 9.0  | 2.5 | 1.4 | 16 | 85  | :low      | 10
  dhow_sail        | "Dhow Sail"        | 6.0  | 3.5  | 14.0 | 3.5 | 1.6 | 20 | 95  | :moderate | 16
  honey_veil       | "Honey Veil"       | 8.0  | 2.8  | 8.5  | 3.0 | 1.5 | 18 | 55  | :moderate | 24
  jebel_silverleaf | "Jebel Silverleaf" | 5.0  | 2.4  | 6.0  | 2.0 | 1.0 | 8  | 22  | :moderate | 26
  corniche_fan     | "Corniche Fan"     | 3.5  | 11.0 | 14.0 | 1.0 | 0.8 | 4  | 50  | :extreme  | 20
  creek_saltwood   | "Creek Saltwood"   | 8.0  | 2.6  | 11.0 | 7.0 | 1.8 | 30 | 120 | :extreme  | 9
  divers_fig       | "Diver's Fig"      | 14.0 | 3.5  | 13.0 | 8.0 | 3.0 | 55 | 240 | :moderate | 20
  courtyard_star   | "Courtyard Star"   | 4.5  | 1.9  | 4.8  | 1.5 | 0.8 | 5  | 35  | :low      | 10
  caravan_giant    | "Caravan Giant"    | 16.0 | 4.5  | 17.0 | 6.0 | 2.6 | 60 | 190 | :high     | 32
}
