// A handler's private note on one trial day.
import json { Json }

pub table Tiredness | score: Int | label: Str {
  fresh             | 1          | "Fresh"
  fine              | 2          | "Fine"
  tired             | 3          | "Tired"
  drained           | 4          | "Drained"
  spent             | 5          | "Spent"
}

pub table Strain | label: Str {
  sleep          | "Slept badly"
  aches          | "Aches and pains"
  breaks         | "Missed a break"
  travel         | "Hard to get to work"
  home           | "Lost time at home"
}

pub type Remark = Text where it.char_count() <= 500, "Keep this to 500 characters."

pub type Strains = List<Strain> where it.size <= Strain.all.size, "Choose each of these only once."

pub data Note { tiredness: Tiredness, strains: Strains = [], remark: Remark = "" }

// The whole of a note is its author's to see and to set.
pub Note is Json
