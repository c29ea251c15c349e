// The sounds that a tier can play.
import json { Json }

pub table Drum | label: Str       | is_tuned: Bool {
  kick         | "Kick"           | false
  snare        | "Snare"          | false
  clap         | "Clap"           | false
  hat          | "Hi-hat"         | false
  shaker       | "Shaker"         | false
  clave        | "Clave"          | false
  cowbell      | "Cowbell"        | false
  conga        | "Conga"          | false
  bass         | "Bass"           | true
  marimba      | "Marimba"        | true
  glass        | "Spoon on glass" | true
}

pub Drum is Json
