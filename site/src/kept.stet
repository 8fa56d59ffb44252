// The state of the reader's own pair, which is saved in her browser.
import json { Json }
import storage
import ./shot { Shot }

pub table Letter | label: Str {
  a              | "A"
  b              | "B"
}

data Kept { a: Shot? = none, b: Shot? = none }
Kept is Json

live saved = storage.slot("pair", Kept {})

pub fn picture(letter: Letter) -> Shot? {
  if letter == :a { @saved.value.a } else { @saved.value.b }
}

pub fn keep(letter: Letter, shot: Shot) {
  @saved.change(kept => if letter == :a { kept.a = shot } else { kept.b = shot })
}

pub fn swap() { @saved.change(kept => kept = Kept { a: kept.b, b: kept.a }) }
pub fn clear() { @saved.set(Kept {}) }
pub fn replace_with(a: Shot, b: Shot) { @saved.set(Kept { a, b }) }
